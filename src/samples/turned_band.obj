v 0.0 0.0 0.0
v 0.0 0.04 0.0
v 0.0 0.08 0.0
v 0.0 0.12 0.0
v 0.0 0.16 0.0
v 0.0 0.2 0.0
v 0.035714286 0.0 0.0
v 0.035714286 0.02 0.0
v 0.035714286 0.06 0.0
v 0.035714286 0.1 0.0
v 0.035714286 0.14 0.0
v 0.035714286 0.18 0.0
v 0.035714286 0.2 0.0
v 0.071428571 0.0 0.0
v 0.071428571 0.04 0.0
v 0.071428571 0.08 0.0
v 0.071428571 0.12 0.0
v 0.071428571 0.16 0.0
v 0.071428571 0.2 0.0
v 0.107142857 0.0 0.0
v 0.107142857 0.02 0.0
v 0.107142857 0.06 0.0
v 0.107142857 0.1 0.0
v 0.107142857 0.14 0.0
v 0.107142857 0.18 0.0
v 0.107142857 0.2 0.0
v 0.142857143 0.0 0.0
v 0.142857143 0.04 0.0
v 0.142857143 0.08 0.0
v 0.142857143 0.12 0.0
v 0.142857143 0.16 0.0
v 0.142857143 0.2 0.0
v 0.178571429 0.0 0.0
v 0.178571429 0.02 0.0
v 0.178571429 0.06 0.0
v 0.178571429 0.1 0.0
v 0.178571429 0.14 0.0
v 0.178571429 0.18 0.0
v 0.178571429 0.2 0.0
v 0.214285714 0.0 0.0
v 0.214285714 0.04 0.0
v 0.214285714 0.08 0.0
v 0.214285714 0.12 0.0
v 0.214285714 0.16 0.0
v 0.214285714 0.2 0.0
v 0.25 0.0 0.0
v 0.25 0.02 0.0
v 0.25 0.06 0.0
v 0.25 0.1 0.0
v 0.25 0.14 0.0
v 0.25 0.18 0.0
v 0.25 0.2 0.0
v 0.285714286 0.0 0.0
v 0.285714286 0.04 0.0
v 0.285714286 0.08 0.0
v 0.285714286 0.12 0.0
v 0.285714286 0.16 0.0
v 0.285714286 0.2 0.0
v 0.321428571 0.0 0.0
v 0.321428571 0.02 0.0
v 0.321428571 0.06 0.0
v 0.321428571 0.1 0.0
v 0.321428571 0.14 0.0
v 0.321428571 0.18 0.0
v 0.321428571 0.2 0.0
v 0.357142857 0.0 0.0
v 0.357142857 0.04 0.0
v 0.357142857 0.08 0.0
v 0.357142857 0.12 0.0
v 0.357142857 0.16 0.0
v 0.357142857 0.2 0.0
v 0.392857143 0.0 0.0
v 0.392857143 0.02 0.0
v 0.392857143 0.06 0.0
v 0.392857143 0.1 0.0
v 0.392857143 0.14 0.0
v 0.392857143 0.18 0.0
v 0.392857143 0.2 0.0
v 0.428571429 0.0 0.0
v 0.428571429 0.04 0.0
v 0.428571429 0.08 0.0
v 0.428571429 0.12 0.0
v 0.428571429 0.16 0.0
v 0.428571429 0.2 0.0
v 0.464285714 0.0 0.0
v 0.464285714 0.02 0.0
v 0.464285714 0.06 0.0
v 0.464285714 0.1 0.0
v 0.464285714 0.14 0.0
v 0.464285714 0.18 0.0
v 0.464285714 0.2 0.0
v 0.5 0.0 0.0
v 0.5 0.04 0.0
v 0.5 0.08 0.0
v 0.5 0.12 0.0
v 0.5 0.16 0.0
v 0.5 0.2 0.0
f 1 8 7
f 1 2 8
f 2 9 8
f 2 3 9
f 3 10 9
f 3 4 10
f 4 11 10
f 4 5 11
f 5 12 11
f 5 6 12
f 6 13 12
f 7 8 14
f 8 15 14
f 8 9 15
f 9 16 15
f 9 10 16
f 10 17 16
f 10 11 17
f 11 18 17
f 11 12 18
f 12 19 18
f 12 13 19
f 14 21 20
f 14 15 21
f 15 22 21
f 15 16 22
f 16 23 22
f 16 17 23
f 17 24 23
f 17 18 24
f 18 25 24
f 18 19 25
f 19 26 25
f 20 21 27
f 21 28 27
f 21 22 28
f 22 29 28
f 22 23 29
f 23 30 29
f 23 24 30
f 24 31 30
f 24 25 31
f 25 32 31
f 25 26 32
f 27 34 33
f 27 28 34
f 28 35 34
f 28 29 35
f 29 36 35
f 29 30 36
f 30 37 36
f 30 31 37
f 31 38 37
f 31 32 38
f 32 39 38
f 33 34 40
f 34 41 40
f 34 35 41
f 35 42 41
f 35 36 42
f 36 43 42
f 36 37 43
f 37 44 43
f 37 38 44
f 38 45 44
f 38 39 45
f 40 47 46
f 40 41 47
f 41 48 47
f 41 42 48
f 42 49 48
f 42 43 49
f 43 50 49
f 43 44 50
f 44 51 50
f 44 45 51
f 45 52 51
f 46 47 53
f 47 54 53
f 47 48 54
f 48 55 54
f 48 49 55
f 49 56 55
f 49 50 56
f 50 57 56
f 50 51 57
f 51 58 57
f 51 52 58
f 53 60 59
f 53 54 60
f 54 61 60
f 54 55 61
f 55 62 61
f 55 56 62
f 56 63 62
f 56 57 63
f 57 64 63
f 57 58 64
f 58 65 64
f 59 60 66
f 60 67 66
f 60 61 67
f 61 68 67
f 61 62 68
f 62 69 68
f 62 63 69
f 63 70 69
f 63 64 70
f 64 71 70
f 64 65 71
f 66 73 72
f 66 67 73
f 67 74 73
f 67 68 74
f 68 75 74
f 68 69 75
f 69 76 75
f 69 70 76
f 70 77 76
f 70 71 77
f 71 78 77
f 72 73 79
f 73 80 79
f 73 74 80
f 74 81 80
f 74 75 81
f 75 82 81
f 75 76 82
f 76 83 82
f 76 77 83
f 77 84 83
f 77 78 84
f 79 86 85
f 79 80 86
f 80 87 86
f 80 81 87
f 81 88 87
f 81 82 88
f 82 89 88
f 82 83 89
f 83 90 89
f 83 84 90
f 84 91 90
f 85 86 92
f 86 93 92
f 86 87 93
f 87 94 93
f 87 88 94
f 88 95 94
f 88 89 95
f 89 96 95
f 89 90 96
f 90 97 96
f 90 91 97
