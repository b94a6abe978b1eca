v 0.0 0.0 0.0
v 0.025 0.0 0.0
v 0.05 0.0 0.0
v 0.075 0.0 0.0
v 0.1 0.0 0.0
v 0.125 0.0 0.0
v 0.15 0.0 0.0
v 0.175 0.0 0.0
v 0.2 0.0 0.0
v 0.225 0.0 0.0
v 0.25 0.0 0.0
v 0.275 0.0 0.0
v 0.3 0.0 0.0
v 0.325 0.0 0.0
v 0.35 0.0 0.0
v 0.375 0.0 0.0
v 0.4 0.0 0.0
v 0.425 0.0 0.0
v 0.45 0.0 0.0
v 0.475 0.0 0.0
v 0.5 0.0 0.0
v 0.0 0.02 0.0
v 0.0125 0.02 0.0
v 0.0375 0.02 0.0
v 0.0625 0.02 0.0
v 0.0875 0.02 0.0
v 0.1125 0.02 0.0
v 0.1375 0.02 0.0
v 0.1625 0.02 0.0
v 0.1875 0.02 0.0
v 0.2125 0.02 0.0
v 0.2375 0.02 0.0
v 0.2625 0.02 0.0
v 0.2875 0.02 0.0
v 0.3125 0.02 0.0
v 0.3375 0.02 0.0
v 0.3625 0.02 0.0
v 0.3875 0.02 0.0
v 0.4125 0.02 0.0
v 0.4375 0.02 0.0
v 0.4625 0.02 0.0
v 0.4875 0.02 0.0
v 0.5 0.02 0.0
v 0.0 0.04 0.0
v 0.025 0.04 0.0
v 0.05 0.04 0.0
v 0.075 0.04 0.0
v 0.1 0.04 0.0
v 0.125 0.04 0.0
v 0.15 0.04 0.0
v 0.175 0.04 0.0
v 0.2 0.04 0.0
v 0.225 0.04 0.0
v 0.25 0.04 0.0
v 0.275 0.04 0.0
v 0.3 0.04 0.0
v 0.325 0.04 0.0
v 0.35 0.04 0.0
v 0.375 0.04 0.0
v 0.4 0.04 0.0
v 0.425 0.04 0.0
v 0.45 0.04 0.0
v 0.475 0.04 0.0
v 0.5 0.04 0.0
v 0.0 0.06 0.0
v 0.0125 0.06 0.0
v 0.0375 0.06 0.0
v 0.0625 0.06 0.0
v 0.0875 0.06 0.0
v 0.1125 0.06 0.0
v 0.1375 0.06 0.0
v 0.1625 0.06 0.0
v 0.1875 0.06 0.0
v 0.2125 0.06 0.0
v 0.2375 0.06 0.0
v 0.2625 0.06 0.0
v 0.2875 0.06 0.0
v 0.3125 0.06 0.0
v 0.3375 0.06 0.0
v 0.3625 0.06 0.0
v 0.3875 0.06 0.0
v 0.4125 0.06 0.0
v 0.4375 0.06 0.0
v 0.4625 0.06 0.0
v 0.4875 0.06 0.0
v 0.5 0.06 0.0
v 0.0 0.08 0.0
v 0.025 0.08 0.0
v 0.05 0.08 0.0
v 0.075 0.08 0.0
v 0.1 0.08 0.0
v 0.125 0.08 0.0
v 0.15 0.08 0.0
v 0.175 0.08 0.0
v 0.2 0.08 0.0
v 0.225 0.08 0.0
v 0.25 0.08 0.0
v 0.275 0.08 0.0
v 0.3 0.08 0.0
v 0.325 0.08 0.0
v 0.35 0.08 0.0
v 0.375 0.08 0.0
v 0.4 0.08 0.0
v 0.425 0.08 0.0
v 0.45 0.08 0.0
v 0.475 0.08 0.0
v 0.5 0.08 0.0
v 0.0 0.1 0.0
v 0.0125 0.1 0.0
v 0.0375 0.1 0.0
v 0.0625 0.1 0.0
v 0.0875 0.1 0.0
v 0.1125 0.1 0.0
v 0.1375 0.1 0.0
v 0.1625 0.1 0.0
v 0.1875 0.1 0.0
v 0.2125 0.1 0.0
v 0.2375 0.1 0.0
v 0.2625 0.1 0.0
v 0.2875 0.1 0.0
v 0.3125 0.1 0.0
v 0.3375 0.1 0.0
v 0.3625 0.1 0.0
v 0.3875 0.1 0.0
v 0.4125 0.1 0.0
v 0.4375 0.1 0.0
v 0.4625 0.1 0.0
v 0.4875 0.1 0.0
v 0.5 0.1 0.0
f 1 23 22
f 1 2 23
f 2 24 23
f 2 3 24
f 3 25 24
f 3 4 25
f 4 26 25
f 4 5 26
f 5 27 26
f 5 6 27
f 6 28 27
f 6 7 28
f 7 29 28
f 7 8 29
f 8 30 29
f 8 9 30
f 9 31 30
f 9 10 31
f 10 32 31
f 10 11 32
f 11 33 32
f 11 12 33
f 12 34 33
f 12 13 34
f 13 35 34
f 13 14 35
f 14 36 35
f 14 15 36
f 15 37 36
f 15 16 37
f 16 38 37
f 16 17 38
f 17 39 38
f 17 18 39
f 18 40 39
f 18 19 40
f 19 41 40
f 19 20 41
f 20 42 41
f 20 21 42
f 21 43 42
f 22 23 44
f 23 45 44
f 23 24 45
f 24 46 45
f 24 25 46
f 25 47 46
f 25 26 47
f 26 48 47
f 26 27 48
f 27 49 48
f 27 28 49
f 28 50 49
f 28 29 50
f 29 51 50
f 29 30 51
f 30 52 51
f 30 31 52
f 31 53 52
f 31 32 53
f 32 54 53
f 32 33 54
f 33 55 54
f 33 34 55
f 34 56 55
f 34 35 56
f 35 57 56
f 35 36 57
f 36 58 57
f 36 37 58
f 37 59 58
f 37 38 59
f 38 60 59
f 38 39 60
f 39 61 60
f 39 40 61
f 40 62 61
f 40 41 62
f 41 63 62
f 41 42 63
f 42 64 63
f 42 43 64
f 44 66 65
f 44 45 66
f 45 67 66
f 45 46 67
f 46 68 67
f 46 47 68
f 47 69 68
f 47 48 69
f 48 70 69
f 48 49 70
f 49 71 70
f 49 50 71
f 50 72 71
f 50 51 72
f 51 73 72
f 51 52 73
f 52 74 73
f 52 53 74
f 53 75 74
f 53 54 75
f 54 76 75
f 54 55 76
f 55 77 76
f 55 56 77
f 56 78 77
f 56 57 78
f 57 79 78
f 57 58 79
f 58 80 79
f 58 59 80
f 59 81 80
f 59 60 81
f 60 82 81
f 60 61 82
f 61 83 82
f 61 62 83
f 62 84 83
f 62 63 84
f 63 85 84
f 63 64 85
f 64 86 85
f 65 66 87
f 66 88 87
f 66 67 88
f 67 89 88
f 67 68 89
f 68 90 89
f 68 69 90
f 69 91 90
f 69 70 91
f 70 92 91
f 70 71 92
f 71 93 92
f 71 72 93
f 72 94 93
f 72 73 94
f 73 95 94
f 73 74 95
f 74 96 95
f 74 75 96
f 75 97 96
f 75 76 97
f 76 98 97
f 76 77 98
f 77 99 98
f 77 78 99
f 78 100 99
f 78 79 100
f 79 101 100
f 79 80 101
f 80 102 101
f 80 81 102
f 81 103 102
f 81 82 103
f 82 104 103
f 82 83 104
f 83 105 104
f 83 84 105
f 84 106 105
f 84 85 106
f 85 107 106
f 85 86 107
f 87 109 108
f 87 88 109
f 88 110 109
f 88 89 110
f 89 111 110
f 89 90 111
f 90 112 111
f 90 91 112
f 91 113 112
f 91 92 113
f 92 114 113
f 92 93 114
f 93 115 114
f 93 94 115
f 94 116 115
f 94 95 116
f 95 117 116
f 95 96 117
f 96 118 117
f 96 97 118
f 97 119 118
f 97 98 119
f 98 120 119
f 98 99 120
f 99 121 120
f 99 100 121
f 100 122 121
f 100 101 122
f 101 123 122
f 101 102 123
f 102 124 123
f 102 103 124
f 103 125 124
f 103 104 125
f 104 126 125
f 104 105 126
f 105 127 126
f 105 106 127
f 106 128 127
f 106 107 128
f 107 129 128
