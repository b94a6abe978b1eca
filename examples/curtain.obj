v 0.0 0.0 0.0
v 0.05 0.0 0.0
v 0.1 0.0 0.0
v 0.15 0.0 0.0
v 0.2 0.0 0.0
v 0.25 0.0 0.0
v 0.3 0.0 0.0
v 0.35 0.0 0.0
v 0.4 0.0 0.0
v 0.45 0.0 0.0
v 0.5 0.0 0.0
v 0.55 0.0 0.0
v 0.6 0.0 0.0
v 0.65 0.0 0.0
v 0.7 0.0 0.0
v 0.75 0.0 0.0
v 0.8 0.0 0.0
v 0.85 0.0 0.0
v 0.9 0.0 0.0
v 0.95 0.0 0.0
v 1.0 0.0 0.0
v 1.05 0.0 0.0
v 1.1 0.0 0.0
v 1.15 0.0 0.0
v 1.2 0.0 0.0
v 0.0 0.044444444 0.0
v 0.025 0.044444444 0.0
v 0.075 0.044444444 0.0
v 0.125 0.044444444 0.0
v 0.175 0.044444444 0.0
v 0.225 0.044444444 0.0
v 0.275 0.044444444 0.0
v 0.325 0.044444444 0.0
v 0.375 0.044444444 0.0
v 0.425 0.044444444 0.0
v 0.475 0.044444444 0.0
v 0.525 0.044444444 0.0
v 0.575 0.044444444 0.0
v 0.625 0.044444444 0.0
v 0.675 0.044444444 0.0
v 0.725 0.044444444 0.0
v 0.775 0.044444444 0.0
v 0.825 0.044444444 0.0
v 0.875 0.044444444 0.0
v 0.925 0.044444444 0.0
v 0.975 0.044444444 0.0
v 1.025 0.044444444 0.0
v 1.075 0.044444444 0.0
v 1.125 0.044444444 0.0
v 1.175 0.044444444 0.0
v 1.2 0.044444444 0.0
v 0.0 0.088888889 0.0
v 0.05 0.088888889 0.0
v 0.1 0.088888889 0.0
v 0.15 0.088888889 0.0
v 0.2 0.088888889 0.0
v 0.25 0.088888889 0.0
v 0.3 0.088888889 0.0
v 0.35 0.088888889 0.0
v 0.4 0.088888889 0.0
v 0.45 0.088888889 0.0
v 0.5 0.088888889 0.0
v 0.55 0.088888889 0.0
v 0.6 0.088888889 0.0
v 0.65 0.088888889 0.0
v 0.7 0.088888889 0.0
v 0.75 0.088888889 0.0
v 0.8 0.088888889 0.0
v 0.85 0.088888889 0.0
v 0.9 0.088888889 0.0
v 0.95 0.088888889 0.0
v 1.0 0.088888889 0.0
v 1.05 0.088888889 0.0
v 1.1 0.088888889 0.0
v 1.15 0.088888889 0.0
v 1.2 0.088888889 0.0
v 0.0 0.133333333 0.0
v 0.025 0.133333333 0.0
v 0.075 0.133333333 0.0
v 0.125 0.133333333 0.0
v 0.175 0.133333333 0.0
v 0.225 0.133333333 0.0
v 0.275 0.133333333 0.0
v 0.325 0.133333333 0.0
v 0.375 0.133333333 0.0
v 0.425 0.133333333 0.0
v 0.475 0.133333333 0.0
v 0.525 0.133333333 0.0
v 0.575 0.133333333 0.0
v 0.625 0.133333333 0.0
v 0.675 0.133333333 0.0
v 0.725 0.133333333 0.0
v 0.775 0.133333333 0.0
v 0.825 0.133333333 0.0
v 0.875 0.133333333 0.0
v 0.925 0.133333333 0.0
v 0.975 0.133333333 0.0
v 1.025 0.133333333 0.0
v 1.075 0.133333333 0.0
v 1.125 0.133333333 0.0
v 1.175 0.133333333 0.0
v 1.2 0.133333333 0.0
v 0.0 0.177777778 0.0
v 0.05 0.177777778 0.0
v 0.1 0.177777778 0.0
v 0.15 0.177777778 0.0
v 0.2 0.177777778 0.0
v 0.25 0.177777778 0.0
v 0.3 0.177777778 0.0
v 0.35 0.177777778 0.0
v 0.4 0.177777778 0.0
v 0.45 0.177777778 0.0
v 0.5 0.177777778 0.0
v 0.55 0.177777778 0.0
v 0.6 0.177777778 0.0
v 0.65 0.177777778 0.0
v 0.7 0.177777778 0.0
v 0.75 0.177777778 0.0
v 0.8 0.177777778 0.0
v 0.85 0.177777778 0.0
v 0.9 0.177777778 0.0
v 0.95 0.177777778 0.0
v 1.0 0.177777778 0.0
v 1.05 0.177777778 0.0
v 1.1 0.177777778 0.0
v 1.15 0.177777778 0.0
v 1.2 0.177777778 0.0
v 0.0 0.222222222 0.0
v 0.025 0.222222222 0.0
v 0.075 0.222222222 0.0
v 0.125 0.222222222 0.0
v 0.175 0.222222222 0.0
v 0.225 0.222222222 0.0
v 0.275 0.222222222 0.0
v 0.325 0.222222222 0.0
v 0.375 0.222222222 0.0
v 0.425 0.222222222 0.0
v 0.475 0.222222222 0.0
v 0.525 0.222222222 0.0
v 0.575 0.222222222 0.0
v 0.625 0.222222222 0.0
v 0.675 0.222222222 0.0
v 0.725 0.222222222 0.0
v 0.775 0.222222222 0.0
v 0.825 0.222222222 0.0
v 0.875 0.222222222 0.0
v 0.925 0.222222222 0.0
v 0.975 0.222222222 0.0
v 1.025 0.222222222 0.0
v 1.075 0.222222222 0.0
v 1.125 0.222222222 0.0
v 1.175 0.222222222 0.0
v 1.2 0.222222222 0.0
v 0.0 0.266666667 0.0
v 0.05 0.266666667 0.0
v 0.1 0.266666667 0.0
v 0.15 0.266666667 0.0
v 0.2 0.266666667 0.0
v 0.25 0.266666667 0.0
v 0.3 0.266666667 0.0
v 0.35 0.266666667 0.0
v 0.4 0.266666667 0.0
v 0.45 0.266666667 0.0
v 0.5 0.266666667 0.0
v 0.55 0.266666667 0.0
v 0.6 0.266666667 0.0
v 0.65 0.266666667 0.0
v 0.7 0.266666667 0.0
v 0.75 0.266666667 0.0
v 0.8 0.266666667 0.0
v 0.85 0.266666667 0.0
v 0.9 0.266666667 0.0
v 0.95 0.266666667 0.0
v 1.0 0.266666667 0.0
v 1.05 0.266666667 0.0
v 1.1 0.266666667 0.0
v 1.15 0.266666667 0.0
v 1.2 0.266666667 0.0
v 0.0 0.311111111 0.0
v 0.025 0.311111111 0.0
v 0.075 0.311111111 0.0
v 0.125 0.311111111 0.0
v 0.175 0.311111111 0.0
v 0.225 0.311111111 0.0
v 0.275 0.311111111 0.0
v 0.325 0.311111111 0.0
v 0.375 0.311111111 0.0
v 0.425 0.311111111 0.0
v 0.475 0.311111111 0.0
v 0.525 0.311111111 0.0
v 0.575 0.311111111 0.0
v 0.625 0.311111111 0.0
v 0.675 0.311111111 0.0
v 0.725 0.311111111 0.0
v 0.775 0.311111111 0.0
v 0.825 0.311111111 0.0
v 0.875 0.311111111 0.0
v 0.925 0.311111111 0.0
v 0.975 0.311111111 0.0
v 1.025 0.311111111 0.0
v 1.075 0.311111111 0.0
v 1.125 0.311111111 0.0
v 1.175 0.311111111 0.0
v 1.2 0.311111111 0.0
v 0.0 0.355555556 0.0
v 0.05 0.355555556 0.0
v 0.1 0.355555556 0.0
v 0.15 0.355555556 0.0
v 0.2 0.355555556 0.0
v 0.25 0.355555556 0.0
v 0.3 0.355555556 0.0
v 0.35 0.355555556 0.0
v 0.4 0.355555556 0.0
v 0.45 0.355555556 0.0
v 0.5 0.355555556 0.0
v 0.55 0.355555556 0.0
v 0.6 0.355555556 0.0
v 0.65 0.355555556 0.0
v 0.7 0.355555556 0.0
v 0.75 0.355555556 0.0
v 0.8 0.355555556 0.0
v 0.85 0.355555556 0.0
v 0.9 0.355555556 0.0
v 0.95 0.355555556 0.0
v 1.0 0.355555556 0.0
v 1.05 0.355555556 0.0
v 1.1 0.355555556 0.0
v 1.15 0.355555556 0.0
v 1.2 0.355555556 0.0
v 0.0 0.4 0.0
v 0.025 0.4 0.0
v 0.075 0.4 0.0
v 0.125 0.4 0.0
v 0.175 0.4 0.0
v 0.225 0.4 0.0
v 0.275 0.4 0.0
v 0.325 0.4 0.0
v 0.375 0.4 0.0
v 0.425 0.4 0.0
v 0.475 0.4 0.0
v 0.525 0.4 0.0
v 0.575 0.4 0.0
v 0.625 0.4 0.0
v 0.675 0.4 0.0
v 0.725 0.4 0.0
v 0.775 0.4 0.0
v 0.825 0.4 0.0
v 0.875 0.4 0.0
v 0.925 0.4 0.0
v 0.975 0.4 0.0
v 1.025 0.4 0.0
v 1.075 0.4 0.0
v 1.125 0.4 0.0
v 1.175 0.4 0.0
v 1.2 0.4 0.0
v 0.0 0.444444444 0.0
v 0.05 0.444444444 0.0
v 0.1 0.444444444 0.0
v 0.15 0.444444444 0.0
v 0.2 0.444444444 0.0
v 0.25 0.444444444 0.0
v 0.3 0.444444444 0.0
v 0.35 0.444444444 0.0
v 0.4 0.444444444 0.0
v 0.45 0.444444444 0.0
v 0.5 0.444444444 0.0
v 0.55 0.444444444 0.0
v 0.6 0.444444444 0.0
v 0.65 0.444444444 0.0
v 0.7 0.444444444 0.0
v 0.75 0.444444444 0.0
v 0.8 0.444444444 0.0
v 0.85 0.444444444 0.0
v 0.9 0.444444444 0.0
v 0.95 0.444444444 0.0
v 1.0 0.444444444 0.0
v 1.05 0.444444444 0.0
v 1.1 0.444444444 0.0
v 1.15 0.444444444 0.0
v 1.2 0.444444444 0.0
v 0.0 0.488888889 0.0
v 0.025 0.488888889 0.0
v 0.075 0.488888889 0.0
v 0.125 0.488888889 0.0
v 0.175 0.488888889 0.0
v 0.225 0.488888889 0.0
v 0.275 0.488888889 0.0
v 0.325 0.488888889 0.0
v 0.375 0.488888889 0.0
v 0.425 0.488888889 0.0
v 0.475 0.488888889 0.0
v 0.525 0.488888889 0.0
v 0.575 0.488888889 0.0
v 0.625 0.488888889 0.0
v 0.675 0.488888889 0.0
v 0.725 0.488888889 0.0
v 0.775 0.488888889 0.0
v 0.825 0.488888889 0.0
v 0.875 0.488888889 0.0
v 0.925 0.488888889 0.0
v 0.975 0.488888889 0.0
v 1.025 0.488888889 0.0
v 1.075 0.488888889 0.0
v 1.125 0.488888889 0.0
v 1.175 0.488888889 0.0
v 1.2 0.488888889 0.0
v 0.0 0.533333333 0.0
v 0.05 0.533333333 0.0
v 0.1 0.533333333 0.0
v 0.15 0.533333333 0.0
v 0.2 0.533333333 0.0
v 0.25 0.533333333 0.0
v 0.3 0.533333333 0.0
v 0.35 0.533333333 0.0
v 0.4 0.533333333 0.0
v 0.45 0.533333333 0.0
v 0.5 0.533333333 0.0
v 0.55 0.533333333 0.0
v 0.6 0.533333333 0.0
v 0.65 0.533333333 0.0
v 0.7 0.533333333 0.0
v 0.75 0.533333333 0.0
v 0.8 0.533333333 0.0
v 0.85 0.533333333 0.0
v 0.9 0.533333333 0.0
v 0.95 0.533333333 0.0
v 1.0 0.533333333 0.0
v 1.05 0.533333333 0.0
v 1.1 0.533333333 0.0
v 1.15 0.533333333 0.0
v 1.2 0.533333333 0.0
v 0.0 0.577777778 0.0
v 0.025 0.577777778 0.0
v 0.075 0.577777778 0.0
v 0.125 0.577777778 0.0
v 0.175 0.577777778 0.0
v 0.225 0.577777778 0.0
v 0.275 0.577777778 0.0
v 0.325 0.577777778 0.0
v 0.375 0.577777778 0.0
v 0.425 0.577777778 0.0
v 0.475 0.577777778 0.0
v 0.525 0.577777778 0.0
v 0.575 0.577777778 0.0
v 0.625 0.577777778 0.0
v 0.675 0.577777778 0.0
v 0.725 0.577777778 0.0
v 0.775 0.577777778 0.0
v 0.825 0.577777778 0.0
v 0.875 0.577777778 0.0
v 0.925 0.577777778 0.0
v 0.975 0.577777778 0.0
v 1.025 0.577777778 0.0
v 1.075 0.577777778 0.0
v 1.125 0.577777778 0.0
v 1.175 0.577777778 0.0
v 1.2 0.577777778 0.0
v 0.0 0.622222222 0.0
v 0.05 0.622222222 0.0
v 0.1 0.622222222 0.0
v 0.15 0.622222222 0.0
v 0.2 0.622222222 0.0
v 0.25 0.622222222 0.0
v 0.3 0.622222222 0.0
v 0.35 0.622222222 0.0
v 0.4 0.622222222 0.0
v 0.45 0.622222222 0.0
v 0.5 0.622222222 0.0
v 0.55 0.622222222 0.0
v 0.6 0.622222222 0.0
v 0.65 0.622222222 0.0
v 0.7 0.622222222 0.0
v 0.75 0.622222222 0.0
v 0.8 0.622222222 0.0
v 0.85 0.622222222 0.0
v 0.9 0.622222222 0.0
v 0.95 0.622222222 0.0
v 1.0 0.622222222 0.0
v 1.05 0.622222222 0.0
v 1.1 0.622222222 0.0
v 1.15 0.622222222 0.0
v 1.2 0.622222222 0.0
v 0.0 0.666666667 0.0
v 0.025 0.666666667 0.0
v 0.075 0.666666667 0.0
v 0.125 0.666666667 0.0
v 0.175 0.666666667 0.0
v 0.225 0.666666667 0.0
v 0.275 0.666666667 0.0
v 0.325 0.666666667 0.0
v 0.375 0.666666667 0.0
v 0.425 0.666666667 0.0
v 0.475 0.666666667 0.0
v 0.525 0.666666667 0.0
v 0.575 0.666666667 0.0
v 0.625 0.666666667 0.0
v 0.675 0.666666667 0.0
v 0.725 0.666666667 0.0
v 0.775 0.666666667 0.0
v 0.825 0.666666667 0.0
v 0.875 0.666666667 0.0
v 0.925 0.666666667 0.0
v 0.975 0.666666667 0.0
v 1.025 0.666666667 0.0
v 1.075 0.666666667 0.0
v 1.125 0.666666667 0.0
v 1.175 0.666666667 0.0
v 1.2 0.666666667 0.0
v 0.0 0.711111111 0.0
v 0.05 0.711111111 0.0
v 0.1 0.711111111 0.0
v 0.15 0.711111111 0.0
v 0.2 0.711111111 0.0
v 0.25 0.711111111 0.0
v 0.3 0.711111111 0.0
v 0.35 0.711111111 0.0
v 0.4 0.711111111 0.0
v 0.45 0.711111111 0.0
v 0.5 0.711111111 0.0
v 0.55 0.711111111 0.0
v 0.6 0.711111111 0.0
v 0.65 0.711111111 0.0
v 0.7 0.711111111 0.0
v 0.75 0.711111111 0.0
v 0.8 0.711111111 0.0
v 0.85 0.711111111 0.0
v 0.9 0.711111111 0.0
v 0.95 0.711111111 0.0
v 1.0 0.711111111 0.0
v 1.05 0.711111111 0.0
v 1.1 0.711111111 0.0
v 1.15 0.711111111 0.0
v 1.2 0.711111111 0.0
v 0.0 0.755555556 0.0
v 0.025 0.755555556 0.0
v 0.075 0.755555556 0.0
v 0.125 0.755555556 0.0
v 0.175 0.755555556 0.0
v 0.225 0.755555556 0.0
v 0.275 0.755555556 0.0
v 0.325 0.755555556 0.0
v 0.375 0.755555556 0.0
v 0.425 0.755555556 0.0
v 0.475 0.755555556 0.0
v 0.525 0.755555556 0.0
v 0.575 0.755555556 0.0
v 0.625 0.755555556 0.0
v 0.675 0.755555556 0.0
v 0.725 0.755555556 0.0
v 0.775 0.755555556 0.0
v 0.825 0.755555556 0.0
v 0.875 0.755555556 0.0
v 0.925 0.755555556 0.0
v 0.975 0.755555556 0.0
v 1.025 0.755555556 0.0
v 1.075 0.755555556 0.0
v 1.125 0.755555556 0.0
v 1.175 0.755555556 0.0
v 1.2 0.755555556 0.0
v 0.0 0.8 0.0
v 0.05 0.8 0.0
v 0.1 0.8 0.0
v 0.15 0.8 0.0
v 0.2 0.8 0.0
v 0.25 0.8 0.0
v 0.3 0.8 0.0
v 0.35 0.8 0.0
v 0.4 0.8 0.0
v 0.45 0.8 0.0
v 0.5 0.8 0.0
v 0.55 0.8 0.0
v 0.6 0.8 0.0
v 0.65 0.8 0.0
v 0.7 0.8 0.0
v 0.75 0.8 0.0
v 0.8 0.8 0.0
v 0.85 0.8 0.0
v 0.9 0.8 0.0
v 0.95 0.8 0.0
v 1.0 0.8 0.0
v 1.05 0.8 0.0
v 1.1 0.8 0.0
v 1.15 0.8 0.0
v 1.2 0.8 0.0
f 1 27 26
f 1 2 27
f 2 28 27
f 2 3 28
f 3 29 28
f 3 4 29
f 4 30 29
f 4 5 30
f 5 31 30
f 5 6 31
f 6 32 31
f 6 7 32
f 7 33 32
f 7 8 33
f 8 34 33
f 8 9 34
f 9 35 34
f 9 10 35
f 10 36 35
f 10 11 36
f 11 37 36
f 11 12 37
f 12 38 37
f 12 13 38
f 13 39 38
f 13 14 39
f 14 40 39
f 14 15 40
f 15 41 40
f 15 16 41
f 16 42 41
f 16 17 42
f 17 43 42
f 17 18 43
f 18 44 43
f 18 19 44
f 19 45 44
f 19 20 45
f 20 46 45
f 20 21 46
f 21 47 46
f 21 22 47
f 22 48 47
f 22 23 48
f 23 49 48
f 23 24 49
f 24 50 49
f 24 25 50
f 25 51 50
f 26 27 52
f 27 53 52
f 27 28 53
f 28 54 53
f 28 29 54
f 29 55 54
f 29 30 55
f 30 56 55
f 30 31 56
f 31 57 56
f 31 32 57
f 32 58 57
f 32 33 58
f 33 59 58
f 33 34 59
f 34 60 59
f 34 35 60
f 35 61 60
f 35 36 61
f 36 62 61
f 36 37 62
f 37 63 62
f 37 38 63
f 38 64 63
f 38 39 64
f 39 65 64
f 39 40 65
f 40 66 65
f 40 41 66
f 41 67 66
f 41 42 67
f 42 68 67
f 42 43 68
f 43 69 68
f 43 44 69
f 44 70 69
f 44 45 70
f 45 71 70
f 45 46 71
f 46 72 71
f 46 47 72
f 47 73 72
f 47 48 73
f 48 74 73
f 48 49 74
f 49 75 74
f 49 50 75
f 50 76 75
f 50 51 76
f 52 78 77
f 52 53 78
f 53 79 78
f 53 54 79
f 54 80 79
f 54 55 80
f 55 81 80
f 55 56 81
f 56 82 81
f 56 57 82
f 57 83 82
f 57 58 83
f 58 84 83
f 58 59 84
f 59 85 84
f 59 60 85
f 60 86 85
f 60 61 86
f 61 87 86
f 61 62 87
f 62 88 87
f 62 63 88
f 63 89 88
f 63 64 89
f 64 90 89
f 64 65 90
f 65 91 90
f 65 66 91
f 66 92 91
f 66 67 92
f 67 93 92
f 67 68 93
f 68 94 93
f 68 69 94
f 69 95 94
f 69 70 95
f 70 96 95
f 70 71 96
f 71 97 96
f 71 72 97
f 72 98 97
f 72 73 98
f 73 99 98
f 73 74 99
f 74 100 99
f 74 75 100
f 75 101 100
f 75 76 101
f 76 102 101
f 77 78 103
f 78 104 103
f 78 79 104
f 79 105 104
f 79 80 105
f 80 106 105
f 80 81 106
f 81 107 106
f 81 82 107
f 82 108 107
f 82 83 108
f 83 109 108
f 83 84 109
f 84 110 109
f 84 85 110
f 85 111 110
f 85 86 111
f 86 112 111
f 86 87 112
f 87 113 112
f 87 88 113
f 88 114 113
f 88 89 114
f 89 115 114
f 89 90 115
f 90 116 115
f 90 91 116
f 91 117 116
f 91 92 117
f 92 118 117
f 92 93 118
f 93 119 118
f 93 94 119
f 94 120 119
f 94 95 120
f 95 121 120
f 95 96 121
f 96 122 121
f 96 97 122
f 97 123 122
f 97 98 123
f 98 124 123
f 98 99 124
f 99 125 124
f 99 100 125
f 100 126 125
f 100 101 126
f 101 127 126
f 101 102 127
f 103 129 128
f 103 104 129
f 104 130 129
f 104 105 130
f 105 131 130
f 105 106 131
f 106 132 131
f 106 107 132
f 107 133 132
f 107 108 133
f 108 134 133
f 108 109 134
f 109 135 134
f 109 110 135
f 110 136 135
f 110 111 136
f 111 137 136
f 111 112 137
f 112 138 137
f 112 113 138
f 113 139 138
f 113 114 139
f 114 140 139
f 114 115 140
f 115 141 140
f 115 116 141
f 116 142 141
f 116 117 142
f 117 143 142
f 117 118 143
f 118 144 143
f 118 119 144
f 119 145 144
f 119 120 145
f 120 146 145
f 120 121 146
f 121 147 146
f 121 122 147
f 122 148 147
f 122 123 148
f 123 149 148
f 123 124 149
f 124 150 149
f 124 125 150
f 125 151 150
f 125 126 151
f 126 152 151
f 126 127 152
f 127 153 152
f 128 129 154
f 129 155 154
f 129 130 155
f 130 156 155
f 130 131 156
f 131 157 156
f 131 132 157
f 132 158 157
f 132 133 158
f 133 159 158
f 133 134 159
f 134 160 159
f 134 135 160
f 135 161 160
f 135 136 161
f 136 162 161
f 136 137 162
f 137 163 162
f 137 138 163
f 138 164 163
f 138 139 164
f 139 165 164
f 139 140 165
f 140 166 165
f 140 141 166
f 141 167 166
f 141 142 167
f 142 168 167
f 142 143 168
f 143 169 168
f 143 144 169
f 144 170 169
f 144 145 170
f 145 171 170
f 145 146 171
f 146 172 171
f 146 147 172
f 147 173 172
f 147 148 173
f 148 174 173
f 148 149 174
f 149 175 174
f 149 150 175
f 150 176 175
f 150 151 176
f 151 177 176
f 151 152 177
f 152 178 177
f 152 153 178
f 154 180 179
f 154 155 180
f 155 181 180
f 155 156 181
f 156 182 181
f 156 157 182
f 157 183 182
f 157 158 183
f 158 184 183
f 158 159 184
f 159 185 184
f 159 160 185
f 160 186 185
f 160 161 186
f 161 187 186
f 161 162 187
f 162 188 187
f 162 163 188
f 163 189 188
f 163 164 189
f 164 190 189
f 164 165 190
f 165 191 190
f 165 166 191
f 166 192 191
f 166 167 192
f 167 193 192
f 167 168 193
f 168 194 193
f 168 169 194
f 169 195 194
f 169 170 195
f 170 196 195
f 170 171 196
f 171 197 196
f 171 172 197
f 172 198 197
f 172 173 198
f 173 199 198
f 173 174 199
f 174 200 199
f 174 175 200
f 175 201 200
f 175 176 201
f 176 202 201
f 176 177 202
f 177 203 202
f 177 178 203
f 178 204 203
f 179 180 205
f 180 206 205
f 180 181 206
f 181 207 206
f 181 182 207
f 182 208 207
f 182 183 208
f 183 209 208
f 183 184 209
f 184 210 209
f 184 185 210
f 185 211 210
f 185 186 211
f 186 212 211
f 186 187 212
f 187 213 212
f 187 188 213
f 188 214 213
f 188 189 214
f 189 215 214
f 189 190 215
f 190 216 215
f 190 191 216
f 191 217 216
f 191 192 217
f 192 218 217
f 192 193 218
f 193 219 218
f 193 194 219
f 194 220 219
f 194 195 220
f 195 221 220
f 195 196 221
f 196 222 221
f 196 197 222
f 197 223 222
f 197 198 223
f 198 224 223
f 198 199 224
f 199 225 224
f 199 200 225
f 200 226 225
f 200 201 226
f 201 227 226
f 201 202 227
f 202 228 227
f 202 203 228
f 203 229 228
f 203 204 229
f 205 231 230
f 205 206 231
f 206 232 231
f 206 207 232
f 207 233 232
f 207 208 233
f 208 234 233
f 208 209 234
f 209 235 234
f 209 210 235
f 210 236 235
f 210 211 236
f 211 237 236
f 211 212 237
f 212 238 237
f 212 213 238
f 213 239 238
f 213 214 239
f 214 240 239
f 214 215 240
f 215 241 240
f 215 216 241
f 216 242 241
f 216 217 242
f 217 243 242
f 217 218 243
f 218 244 243
f 218 219 244
f 219 245 244
f 219 220 245
f 220 246 245
f 220 221 246
f 221 247 246
f 221 222 247
f 222 248 247
f 222 223 248
f 223 249 248
f 223 224 249
f 224 250 249
f 224 225 250
f 225 251 250
f 225 226 251
f 226 252 251
f 226 227 252
f 227 253 252
f 227 228 253
f 228 254 253
f 228 229 254
f 229 255 254
f 230 231 256
f 231 257 256
f 231 232 257
f 232 258 257
f 232 233 258
f 233 259 258
f 233 234 259
f 234 260 259
f 234 235 260
f 235 261 260
f 235 236 261
f 236 262 261
f 236 237 262
f 237 263 262
f 237 238 263
f 238 264 263
f 238 239 264
f 239 265 264
f 239 240 265
f 240 266 265
f 240 241 266
f 241 267 266
f 241 242 267
f 242 268 267
f 242 243 268
f 243 269 268
f 243 244 269
f 244 270 269
f 244 245 270
f 245 271 270
f 245 246 271
f 246 272 271
f 246 247 272
f 247 273 272
f 247 248 273
f 248 274 273
f 248 249 274
f 249 275 274
f 249 250 275
f 250 276 275
f 250 251 276
f 251 277 276
f 251 252 277
f 252 278 277
f 252 253 278
f 253 279 278
f 253 254 279
f 254 280 279
f 254 255 280
f 256 282 281
f 256 257 282
f 257 283 282
f 257 258 283
f 258 284 283
f 258 259 284
f 259 285 284
f 259 260 285
f 260 286 285
f 260 261 286
f 261 287 286
f 261 262 287
f 262 288 287
f 262 263 288
f 263 289 288
f 263 264 289
f 264 290 289
f 264 265 290
f 265 291 290
f 265 266 291
f 266 292 291
f 266 267 292
f 267 293 292
f 267 268 293
f 268 294 293
f 268 269 294
f 269 295 294
f 269 270 295
f 270 296 295
f 270 271 296
f 271 297 296
f 271 272 297
f 272 298 297
f 272 273 298
f 273 299 298
f 273 274 299
f 274 300 299
f 274 275 300
f 275 301 300
f 275 276 301
f 276 302 301
f 276 277 302
f 277 303 302
f 277 278 303
f 278 304 303
f 278 279 304
f 279 305 304
f 279 280 305
f 280 306 305
f 281 282 307
f 282 308 307
f 282 283 308
f 283 309 308
f 283 284 309
f 284 310 309
f 284 285 310
f 285 311 310
f 285 286 311
f 286 312 311
f 286 287 312
f 287 313 312
f 287 288 313
f 288 314 313
f 288 289 314
f 289 315 314
f 289 290 315
f 290 316 315
f 290 291 316
f 291 317 316
f 291 292 317
f 292 318 317
f 292 293 318
f 293 319 318
f 293 294 319
f 294 320 319
f 294 295 320
f 295 321 320
f 295 296 321
f 296 322 321
f 296 297 322
f 297 323 322
f 297 298 323
f 298 324 323
f 298 299 324
f 299 325 324
f 299 300 325
f 300 326 325
f 300 301 326
f 301 327 326
f 301 302 327
f 302 328 327
f 302 303 328
f 303 329 328
f 303 304 329
f 304 330 329
f 304 305 330
f 305 331 330
f 305 306 331
f 307 333 332
f 307 308 333
f 308 334 333
f 308 309 334
f 309 335 334
f 309 310 335
f 310 336 335
f 310 311 336
f 311 337 336
f 311 312 337
f 312 338 337
f 312 313 338
f 313 339 338
f 313 314 339
f 314 340 339
f 314 315 340
f 315 341 340
f 315 316 341
f 316 342 341
f 316 317 342
f 317 343 342
f 317 318 343
f 318 344 343
f 318 319 344
f 319 345 344
f 319 320 345
f 320 346 345
f 320 321 346
f 321 347 346
f 321 322 347
f 322 348 347
f 322 323 348
f 323 349 348
f 323 324 349
f 324 350 349
f 324 325 350
f 325 351 350
f 325 326 351
f 326 352 351
f 326 327 352
f 327 353 352
f 327 328 353
f 328 354 353
f 328 329 354
f 329 355 354
f 329 330 355
f 330 356 355
f 330 331 356
f 331 357 356
f 332 333 358
f 333 359 358
f 333 334 359
f 334 360 359
f 334 335 360
f 335 361 360
f 335 336 361
f 336 362 361
f 336 337 362
f 337 363 362
f 337 338 363
f 338 364 363
f 338 339 364
f 339 365 364
f 339 340 365
f 340 366 365
f 340 341 366
f 341 367 366
f 341 342 367
f 342 368 367
f 342 343 368
f 343 369 368
f 343 344 369
f 344 370 369
f 344 345 370
f 345 371 370
f 345 346 371
f 346 372 371
f 346 347 372
f 347 373 372
f 347 348 373
f 348 374 373
f 348 349 374
f 349 375 374
f 349 350 375
f 350 376 375
f 350 351 376
f 351 377 376
f 351 352 377
f 352 378 377
f 352 353 378
f 353 379 378
f 353 354 379
f 354 380 379
f 354 355 380
f 355 381 380
f 355 356 381
f 356 382 381
f 356 357 382
f 358 384 383
f 358 359 384
f 359 385 384
f 359 360 385
f 360 386 385
f 360 361 386
f 361 387 386
f 361 362 387
f 362 388 387
f 362 363 388
f 363 389 388
f 363 364 389
f 364 390 389
f 364 365 390
f 365 391 390
f 365 366 391
f 366 392 391
f 366 367 392
f 367 393 392
f 367 368 393
f 368 394 393
f 368 369 394
f 369 395 394
f 369 370 395
f 370 396 395
f 370 371 396
f 371 397 396
f 371 372 397
f 372 398 397
f 372 373 398
f 373 399 398
f 373 374 399
f 374 400 399
f 374 375 400
f 375 401 400
f 375 376 401
f 376 402 401
f 376 377 402
f 377 403 402
f 377 378 403
f 378 404 403
f 378 379 404
f 379 405 404
f 379 380 405
f 380 406 405
f 380 381 406
f 381 407 406
f 381 382 407
f 382 408 407
f 383 384 409
f 384 410 409
f 384 385 410
f 385 411 410
f 385 386 411
f 386 412 411
f 386 387 412
f 387 413 412
f 387 388 413
f 388 414 413
f 388 389 414
f 389 415 414
f 389 390 415
f 390 416 415
f 390 391 416
f 391 417 416
f 391 392 417
f 392 418 417
f 392 393 418
f 393 419 418
f 393 394 419
f 394 420 419
f 394 395 420
f 395 421 420
f 395 396 421
f 396 422 421
f 396 397 422
f 397 423 422
f 397 398 423
f 398 424 423
f 398 399 424
f 399 425 424
f 399 400 425
f 400 426 425
f 400 401 426
f 401 427 426
f 401 402 427
f 402 428 427
f 402 403 428
f 403 429 428
f 403 404 429
f 404 430 429
f 404 405 430
f 405 431 430
f 405 406 431
f 406 432 431
f 406 407 432
f 407 433 432
f 407 408 433
f 409 435 434
f 409 410 435
f 410 436 435
f 410 411 436
f 411 437 436
f 411 412 437
f 412 438 437
f 412 413 438
f 413 439 438
f 413 414 439
f 414 440 439
f 414 415 440
f 415 441 440
f 415 416 441
f 416 442 441
f 416 417 442
f 417 443 442
f 417 418 443
f 418 444 443
f 418 419 444
f 419 445 444
f 419 420 445
f 420 446 445
f 420 421 446
f 421 447 446
f 421 422 447
f 422 448 447
f 422 423 448
f 423 449 448
f 423 424 449
f 424 450 449
f 424 425 450
f 425 451 450
f 425 426 451
f 426 452 451
f 426 427 452
f 427 453 452
f 427 428 453
f 428 454 453
f 428 429 454
f 429 455 454
f 429 430 455
f 430 456 455
f 430 431 456
f 431 457 456
f 431 432 457
f 432 458 457
f 432 433 458
f 433 459 458
f 434 435 460
f 435 461 460
f 435 436 461
f 436 462 461
f 436 437 462
f 437 463 462
f 437 438 463
f 438 464 463
f 438 439 464
f 439 465 464
f 439 440 465
f 440 466 465
f 440 441 466
f 441 467 466
f 441 442 467
f 442 468 467
f 442 443 468
f 443 469 468
f 443 444 469
f 444 470 469
f 444 445 470
f 445 471 470
f 445 446 471
f 446 472 471
f 446 447 472
f 447 473 472
f 447 448 473
f 448 474 473
f 448 449 474
f 449 475 474
f 449 450 475
f 450 476 475
f 450 451 476
f 451 477 476
f 451 452 477
f 452 478 477
f 452 453 478
f 453 479 478
f 453 454 479
f 454 480 479
f 454 455 480
f 455 481 480
f 455 456 481
f 456 482 481
f 456 457 482
f 457 483 482
f 457 458 483
f 458 484 483
f 458 459 484
