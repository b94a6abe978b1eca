v 0.0 0.0 0.0
v 0.028723 0.0 0.0
v 0.050207 0.0 0.0
v 0.07154 0.0 0.0
v 0.101856 0.0 0.0
v 0.123686 0.0 0.0
v 0.150948 0.0 0.0
v 0.172766 0.0 0.0
v 0.201637 0.0 0.0
v 0.219485 0.0 0.0
v 0.247483 0.0 0.0
v 0.280849 0.0 0.0
v 0.304694 0.0 0.0
v 0.32258 0.0 0.0
v 0.354481 0.0 0.0
v 0.37263 0.0 0.0
v 0.405491 0.0 0.0
v 0.428048 0.0 0.0
v 0.448952 0.0 0.0
v 0.471904 0.0 0.0
v 0.5 0.0 0.0
v 0.0 0.018856 0.0
v 0.029734 0.019224 0.0
v 0.053993 0.030778 0.0
v 0.075879 0.020894 0.0
v 0.104597 0.030922 0.0
v 0.12755 0.025111 0.0
v 0.148475 0.023087 0.0
v 0.171322 0.027177 0.0
v 0.199162 0.021176 0.0
v 0.220055 0.027074 0.0
v 0.247451 0.024997 0.0
v 0.272817 0.029645 0.0
v 0.304996 0.018976 0.0
v 0.321261 0.022847 0.0
v 0.356088 0.028534 0.0
v 0.372989 0.021413 0.0
v 0.402181 0.029221 0.0
v 0.430402 0.023048 0.0
v 0.45478 0.027339 0.0
v 0.474806 0.031069 0.0
v 0.5 0.021683 0.0
v 0.0 0.052818 0.0
v 0.019809 0.045871 0.0
v 0.055137 0.046412 0.0
v 0.078239 0.051253 0.0
v 0.104264 0.048351 0.0
v 0.123004 0.04739 0.0
v 0.154593 0.0513 0.0
v 0.180679 0.054841 0.0
v 0.195442 0.05064 0.0
v 0.220053 0.044239 0.0
v 0.244665 0.054577 0.0
v 0.278601 0.054106 0.0
v 0.298011 0.05144 0.0
v 0.328524 0.048475 0.0
v 0.350885 0.046546 0.0
v 0.369772 0.047084 0.0
v 0.404885 0.050806 0.0
v 0.430313 0.049472 0.0
v 0.447215 0.053588 0.0
v 0.479097 0.043905 0.0
v 0.5 0.05213 0.0
v 0.0 0.069896 0.0
v 0.020189 0.079813 0.0
v 0.04425 0.071745 0.0
v 0.081102 0.074013 0.0
v 0.095194 0.070842 0.0
v 0.121768 0.07805 0.0
v 0.145035 0.080135 0.0
v 0.173478 0.080878 0.0
v 0.205115 0.072425 0.0
v 0.221918 0.074713 0.0
v 0.245002 0.076901 0.0
v 0.269245 0.068881 0.0
v 0.306032 0.072444 0.0
v 0.326207 0.074373 0.0
v 0.347666 0.069537 0.0
v 0.380167 0.080873 0.0
v 0.405872 0.070142 0.0
v 0.42144 0.076473 0.0
v 0.455999 0.075536 0.0
v 0.477352 0.077023 0.0
v 0.5 0.071989 0.0
v 0.0 0.10052 0.0
v 0.022592 0.09683 0.0
v 0.044767 0.09726 0.0
v 0.081042 0.099349 0.0
v 0.1019 0.101793 0.0
v 0.130509 0.098631 0.0
v 0.147585 0.097841 0.0
v 0.172709 0.104339 0.0
v 0.204919 0.097535 0.0
v 0.222929 0.100553 0.0
v 0.250987 0.1012 0.0
v 0.271814 0.094005 0.0
v 0.296797 0.094654 0.0
v 0.32564 0.094636 0.0
v 0.344689 0.101692 0.0
v 0.372385 0.103652 0.0
v 0.399916 0.104533 0.0
v 0.420677 0.100018 0.0
v 0.453687 0.094714 0.0
v 0.480615 0.095916 0.0
v 0.5 0.103453 0.0
v 0.0 0.131061 0.0
v 0.029019 0.122747 0.0
v 0.045086 0.125179 0.0
v 0.080242 0.122419 0.0
v 0.104922 0.120521 0.0
v 0.130131 0.119147 0.0
v 0.147701 0.130039 0.0
v 0.178798 0.130089 0.0
v 0.204259 0.128077 0.0
v 0.22737 0.120977 0.0
v 0.249158 0.120724 0.0
v 0.277685 0.127097 0.0
v 0.296907 0.119555 0.0
v 0.330792 0.128853 0.0
v 0.350616 0.125517 0.0
v 0.379391 0.124416 0.0
v 0.398696 0.122983 0.0
v 0.421975 0.119055 0.0
v 0.45183 0.123959 0.0
v 0.475883 0.119529 0.0
v 0.5 0.123187 0.0
v 0.0 0.145479 0.0
v 0.020314 0.146989 0.0
v 0.054112 0.148722 0.0
v 0.073764 0.151406 0.0
v 0.096669 0.143843 0.0
v 0.125359 0.150011 0.0
v 0.15186 0.149229 0.0
v 0.177331 0.152893 0.0
v 0.19673 0.149938 0.0
v 0.224735 0.146563 0.0
v 0.248903 0.150755 0.0
v 0.280087 0.155221 0.0
v 0.29719 0.15183 0.0
v 0.319352 0.144644 0.0
v 0.350146 0.154718 0.0
v 0.370743 0.153325 0.0
v 0.404788 0.147648 0.0
v 0.427407 0.154362 0.0
v 0.448395 0.152516 0.0
v 0.477955 0.151182 0.0
v 0.5 0.154453 0.0
v 0.0 0.179958 0.0
v 0.030751 0.17589 0.0
v 0.045953 0.171882 0.0
v 0.07147 0.175869 0.0
v 0.103222 0.169402 0.0
v 0.12727 0.177714 0.0
v 0.1481 0.175188 0.0
v 0.17081 0.177874 0.0
v 0.194259 0.181015 0.0
v 0.228849 0.176606 0.0
v 0.247094 0.180161 0.0
v 0.280743 0.170489 0.0
v 0.303447 0.179274 0.0
v 0.326996 0.177505 0.0
v 0.349313 0.180304 0.0
v 0.38089 0.173529 0.0
v 0.403784 0.174162 0.0
v 0.420809 0.172818 0.0
v 0.445329 0.180111 0.0
v 0.480743 0.17024 0.0
v 0.5 0.176258 0.0
v 0.0 0.2 0.0
v 0.023853 0.2 0.0
v 0.045226 0.2 0.0
v 0.072443 0.2 0.0
v 0.096853 0.2 0.0
v 0.12812 0.2 0.0
v 0.1438 0.2 0.0
v 0.171123 0.2 0.0
v 0.199235 0.2 0.0
v 0.219013 0.2 0.0
v 0.251594 0.2 0.0
v 0.27632 0.2 0.0
v 0.304192 0.2 0.0
v 0.321333 0.2 0.0
v 0.34731 0.2 0.0
v 0.375529 0.2 0.0
v 0.397165 0.2 0.0
v 0.426072 0.2 0.0
v 0.446886 0.2 0.0
v 0.477294 0.2 0.0
v 0.5 0.2 0.0
f 1 2 23
f 1 23 22
f 2 3 23
f 3 24 23
f 3 4 24
f 4 25 24
f 4 5 26
f 4 26 25
f 5 6 27
f 5 27 26
f 6 7 28
f 6 28 27
f 7 8 28
f 8 29 28
f 8 9 29
f 9 30 29
f 9 10 31
f 9 31 30
f 10 11 32
f 10 32 31
f 11 12 32
f 12 33 32
f 12 13 34
f 12 34 33
f 13 14 34
f 14 35 34
f 14 15 36
f 14 36 35
f 15 16 37
f 15 37 36
f 16 17 37
f 17 38 37
f 17 18 39
f 17 39 38
f 18 19 39
f 19 40 39
f 19 20 40
f 20 41 40
f 20 21 42
f 20 42 41
f 22 23 44
f 22 44 43
f 23 24 44
f 24 45 44
f 24 25 45
f 25 46 45
f 25 26 47
f 25 47 46
f 26 27 48
f 26 48 47
f 27 28 49
f 27 49 48
f 28 29 50
f 28 50 49
f 29 30 51
f 29 51 50
f 30 31 52
f 30 52 51
f 31 32 53
f 31 53 52
f 32 33 54
f 32 54 53
f 33 34 55
f 33 55 54
f 34 35 56
f 34 56 55
f 35 36 57
f 35 57 56
f 36 37 58
f 36 58 57
f 37 38 59
f 37 59 58
f 38 39 59
f 39 60 59
f 39 40 60
f 40 61 60
f 40 41 61
f 41 62 61
f 41 42 63
f 41 63 62
f 43 44 64
f 44 65 64
f 44 45 65
f 45 66 65
f 45 46 67
f 45 67 66
f 46 47 68
f 46 68 67
f 47 48 68
f 48 69 68
f 48 49 69
f 49 70 69
f 49 50 70
f 50 71 70
f 50 51 72
f 50 72 71
f 51 52 72
f 52 73 72
f 52 53 73
f 53 74 73
f 53 54 75
f 53 75 74
f 54 55 75
f 55 76 75
f 55 56 76
f 56 77 76
f 56 57 77
f 57 78 77
f 57 58 78
f 58 79 78
f 58 59 79
f 59 80 79
f 59 60 81
f 59 81 80
f 60 61 82
f 60 82 81
f 61 62 82
f 62 83 82
f 62 63 84
f 62 84 83
f 64 65 86
f 64 86 85
f 65 66 86
f 66 87 86
f 66 67 87
f 67 88 87
f 67 68 88
f 68 89 88
f 68 69 90
f 68 90 89
f 69 70 91
f 69 91 90
f 70 71 91
f 71 92 91
f 71 72 92
f 72 93 92
f 72 73 93
f 73 94 93
f 73 74 95
f 73 95 94
f 74 75 96
f 74 96 95
f 75 76 97
f 75 97 96
f 76 77 98
f 76 98 97
f 77 78 98
f 78 99 98
f 78 79 99
f 79 100 99
f 79 80 100
f 80 101 100
f 80 81 102
f 80 102 101
f 81 82 103
f 81 103 102
f 82 83 103
f 83 104 103
f 83 84 104
f 84 105 104
f 85 86 106
f 86 107 106
f 86 87 107
f 87 108 107
f 87 88 108
f 88 109 108
f 88 89 110
f 88 110 109
f 89 90 110
f 90 111 110
f 90 91 111
f 91 112 111
f 91 92 112
f 92 113 112
f 92 93 114
f 92 114 113
f 93 94 115
f 93 115 114
f 94 95 115
f 95 116 115
f 95 96 116
f 96 117 116
f 96 97 118
f 96 118 117
f 97 98 118
f 98 119 118
f 98 99 119
f 99 120 119
f 99 100 120
f 100 121 120
f 100 101 121
f 101 122 121
f 101 102 122
f 102 123 122
f 102 103 123
f 103 124 123
f 103 104 124
f 104 125 124
f 104 105 126
f 104 126 125
f 106 107 128
f 106 128 127
f 107 108 128
f 108 129 128
f 108 109 129
f 109 130 129
f 109 110 131
f 109 131 130
f 110 111 131
f 111 132 131
f 111 112 133
f 111 133 132
f 112 113 134
f 112 134 133
f 113 114 135
f 113 135 134
f 114 115 135
f 115 136 135
f 115 116 136
f 116 137 136
f 116 117 137
f 117 138 137
f 117 118 139
f 117 139 138
f 118 119 140
f 118 140 139
f 119 120 141
f 119 141 140
f 120 121 142
f 120 142 141
f 121 122 142
f 122 143 142
f 122 123 143
f 123 144 143
f 123 124 144
f 124 145 144
f 124 125 145
f 125 146 145
f 125 126 146
f 126 147 146
f 127 128 149
f 127 149 148
f 128 129 149
f 129 150 149
f 129 130 150
f 130 151 150
f 130 131 152
f 130 152 151
f 131 132 153
f 131 153 152
f 132 133 154
f 132 154 153
f 133 134 154
f 134 155 154
f 134 135 156
f 134 156 155
f 135 136 157
f 135 157 156
f 136 137 157
f 137 158 157
f 137 138 159
f 137 159 158
f 138 139 160
f 138 160 159
f 139 140 161
f 139 161 160
f 140 141 161
f 141 162 161
f 141 142 163
f 141 163 162
f 142 143 164
f 142 164 163
f 143 144 164
f 144 165 164
f 144 145 166
f 144 166 165
f 145 146 167
f 145 167 166
f 146 147 168
f 146 168 167
f 148 149 170
f 148 170 169
f 149 150 171
f 149 171 170
f 150 151 172
f 150 172 171
f 151 152 173
f 151 173 172
f 152 153 174
f 152 174 173
f 153 154 174
f 154 175 174
f 154 155 175
f 155 176 175
f 155 156 177
f 155 177 176
f 156 157 177
f 157 178 177
f 157 158 178
f 158 179 178
f 158 159 180
f 158 180 179
f 159 160 181
f 159 181 180
f 160 161 182
f 160 182 181
f 161 162 182
f 162 183 182
f 162 163 184
f 162 184 183
f 163 164 184
f 164 185 184
f 164 165 185
f 165 186 185
f 165 166 186
f 166 187 186
f 166 167 188
f 166 188 187
f 167 168 188
f 168 189 188
