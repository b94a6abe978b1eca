v 0.0 0.0 0.0
v 0.041667 0.0 0.0
v 0.083333 0.0 0.0
v 0.125 0.0 0.0
v 0.166667 0.0 0.0
v 0.208333 0.0 0.0
v 0.25 0.0 0.0
v 0.291667 0.0 0.0
v 0.333333 0.0 0.0
v 0.375 0.0 0.0
v 0.416667 0.0 0.0
v 0.458333 0.0 0.0
v 0.5 0.0 0.0
v 0.0 0.033333 0.0
v 0.020833 0.033333 0.0
v 0.0625 0.033333 0.0
v 0.104167 0.033333 0.0
v 0.145833 0.033333 0.0
v 0.1875 0.033333 0.0
v 0.229167 0.033333 0.0
v 0.270833 0.033333 0.0
v 0.3125 0.033333 0.0
v 0.354167 0.033333 0.0
v 0.395833 0.033333 0.0
v 0.4375 0.033333 0.0
v 0.479167 0.033333 0.0
v 0.5 0.033333 0.0
v 0.0 0.066667 0.0
v 0.041667 0.066667 0.0
v 0.083333 0.066667 0.0
v 0.125 0.066667 0.0
v 0.166667 0.066667 0.0
v 0.208333 0.066667 0.0
v 0.25 0.066667 0.0
v 0.291667 0.066667 0.0
v 0.333333 0.066667 0.0
v 0.375 0.066667 0.0
v 0.416667 0.066667 0.0
v 0.458333 0.066667 0.0
v 0.5 0.066667 0.0
v 0.0 0.1 0.0
v 0.020833 0.1 0.0
v 0.0625 0.1 0.0
v 0.104167 0.1 0.0
v 0.145833 0.1 0.0
v 0.1875 0.1 0.0
v 0.229167 0.1 0.0
v 0.270833 0.1 0.0
v 0.3125 0.1 0.0
v 0.354167 0.1 0.0
v 0.395833 0.1 0.0
v 0.4375 0.1 0.0
v 0.479167 0.1 0.0
v 0.5 0.1 0.0
v 0.0 0.133333 0.0
v 0.041667 0.133333 0.0
v 0.083333 0.133333 0.0
v 0.125 0.133333 0.0
v 0.166667 0.133333 0.0
v 0.208333 0.133333 0.0
v 0.25 0.133333 0.0
v 0.291667 0.133333 0.0
v 0.333333 0.133333 0.0
v 0.375 0.133333 0.0
v 0.416667 0.133333 0.0
v 0.458333 0.133333 0.0
v 0.5 0.133333 0.0
v 0.0 0.166667 0.0
v 0.020833 0.166667 0.0
v 0.0625 0.166667 0.0
v 0.104167 0.166667 0.0
v 0.145833 0.166667 0.0
v 0.1875 0.166667 0.0
v 0.229167 0.166667 0.0
v 0.270833 0.166667 0.0
v 0.3125 0.166667 0.0
v 0.354167 0.166667 0.0
v 0.395833 0.166667 0.0
v 0.4375 0.166667 0.0
v 0.479167 0.166667 0.0
v 0.5 0.166667 0.0
v 0.0 0.2 0.0
v 0.041667 0.2 0.0
v 0.083333 0.2 0.0
v 0.125 0.2 0.0
v 0.166667 0.2 0.0
v 0.208333 0.2 0.0
v 0.25 0.2 0.0
v 0.291667 0.2 0.0
v 0.333333 0.2 0.0
v 0.375 0.2 0.0
v 0.416667 0.2 0.0
v 0.458333 0.2 0.0
v 0.5 0.2 0.0
f 1 15 14
f 1 2 15
f 2 16 15
f 2 3 16
f 3 17 16
f 3 4 17
f 4 18 17
f 4 5 18
f 5 19 18
f 5 6 19
f 6 20 19
f 6 7 20
f 7 21 20
f 7 8 21
f 8 22 21
f 8 9 22
f 9 23 22
f 9 10 23
f 10 24 23
f 10 11 24
f 11 25 24
f 11 12 25
f 12 26 25
f 12 13 26
f 13 27 26
f 14 15 28
f 15 29 28
f 15 16 29
f 16 30 29
f 16 17 30
f 17 31 30
f 17 18 31
f 18 32 31
f 18 19 32
f 19 33 32
f 19 20 33
f 20 34 33
f 20 21 34
f 21 35 34
f 21 22 35
f 22 36 35
f 22 23 36
f 23 37 36
f 23 24 37
f 24 38 37
f 24 25 38
f 25 39 38
f 25 26 39
f 26 40 39
f 26 27 40
f 28 42 41
f 28 29 42
f 29 43 42
f 29 30 43
f 30 44 43
f 30 31 44
f 31 45 44
f 31 32 45
f 32 46 45
f 32 33 46
f 33 47 46
f 33 34 47
f 34 48 47
f 34 35 48
f 35 49 48
f 35 36 49
f 36 50 49
f 36 37 50
f 37 51 50
f 37 38 51
f 38 52 51
f 38 39 52
f 39 53 52
f 39 40 53
f 40 54 53
f 41 42 55
f 42 56 55
f 42 43 56
f 43 57 56
f 43 44 57
f 44 58 57
f 44 45 58
f 45 59 58
f 45 46 59
f 46 60 59
f 46 47 60
f 47 61 60
f 47 48 61
f 48 62 61
f 48 49 62
f 49 63 62
f 49 50 63
f 50 64 63
f 50 51 64
f 51 65 64
f 51 52 65
f 52 66 65
f 52 53 66
f 53 67 66
f 53 54 67
f 55 69 68
f 55 56 69
f 56 70 69
f 56 57 70
f 57 71 70
f 57 58 71
f 58 72 71
f 58 59 72
f 59 73 72
f 59 60 73
f 60 74 73
f 60 61 74
f 61 75 74
f 61 62 75
f 62 76 75
f 62 63 76
f 63 77 76
f 63 64 77
f 64 78 77
f 64 65 78
f 65 79 78
f 65 66 79
f 66 80 79
f 66 67 80
f 67 81 80
f 68 69 82
f 69 83 82
f 69 70 83
f 70 84 83
f 70 71 84
f 71 85 84
f 71 72 85
f 72 86 85
f 72 73 86
f 73 87 86
f 73 74 87
f 74 88 87
f 74 75 88
f 75 89 88
f 75 76 89
f 76 90 89
f 76 77 90
f 77 91 90
f 77 78 91
f 78 92 91
f 78 79 92
f 79 93 92
f 79 80 93
f 80 94 93
f 80 81 94
