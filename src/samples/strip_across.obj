v 0.0 0.0 0.0
v 0.02 0.0 0.0
v 0.04 0.0 0.0
v 0.06 0.0 0.0
v 0.08 0.0 0.0
v 0.1 0.0 0.0
v 0.0 0.0 -0.017241
v 0.01 0.0 -0.017241
v 0.03 0.0 -0.017241
v 0.05 0.0 -0.017241
v 0.07 0.0 -0.017241
v 0.09 0.0 -0.017241
v 0.1 0.0 -0.017241
v 0.0 0.0 -0.034483
v 0.02 0.0 -0.034483
v 0.04 0.0 -0.034483
v 0.06 0.0 -0.034483
v 0.08 0.0 -0.034483
v 0.1 0.0 -0.034483
v 0.0 0.0 -0.051724
v 0.01 0.0 -0.051724
v 0.03 0.0 -0.051724
v 0.05 0.0 -0.051724
v 0.07 0.0 -0.051724
v 0.09 0.0 -0.051724
v 0.1 0.0 -0.051724
v 0.0 0.0 -0.068966
v 0.02 0.0 -0.068966
v 0.04 0.0 -0.068966
v 0.06 0.0 -0.068966
v 0.08 0.0 -0.068966
v 0.1 0.0 -0.068966
v 0.0 0.0 -0.086207
v 0.01 0.0 -0.086207
v 0.03 0.0 -0.086207
v 0.05 0.0 -0.086207
v 0.07 0.0 -0.086207
v 0.09 0.0 -0.086207
v 0.1 0.0 -0.086207
v 0.0 0.0 -0.103448
v 0.02 0.0 -0.103448
v 0.04 0.0 -0.103448
v 0.06 0.0 -0.103448
v 0.08 0.0 -0.103448
v 0.1 0.0 -0.103448
v 0.0 0.0 -0.12069
v 0.01 0.0 -0.12069
v 0.03 0.0 -0.12069
v 0.05 0.0 -0.12069
v 0.07 0.0 -0.12069
v 0.09 0.0 -0.12069
v 0.1 0.0 -0.12069
v 0.0 0.0 -0.137931
v 0.02 0.0 -0.137931
v 0.04 0.0 -0.137931
v 0.06 0.0 -0.137931
v 0.08 0.0 -0.137931
v 0.1 0.0 -0.137931
v 0.0 0.0 -0.155172
v 0.01 0.0 -0.155172
v 0.03 0.0 -0.155172
v 0.05 0.0 -0.155172
v 0.07 0.0 -0.155172
v 0.09 0.0 -0.155172
v 0.1 0.0 -0.155172
v 0.0 0.0 -0.172414
v 0.02 0.0 -0.172414
v 0.04 0.0 -0.172414
v 0.06 0.0 -0.172414
v 0.08 0.0 -0.172414
v 0.1 0.0 -0.172414
v 0.0 0.0 -0.189655
v 0.01 0.0 -0.189655
v 0.03 0.0 -0.189655
v 0.05 0.0 -0.189655
v 0.07 0.0 -0.189655
v 0.09 0.0 -0.189655
v 0.1 0.0 -0.189655
v 0.0 0.0 -0.206897
v 0.02 0.0 -0.206897
v 0.04 0.0 -0.206897
v 0.06 0.0 -0.206897
v 0.08 0.0 -0.206897
v 0.1 0.0 -0.206897
v 0.0 0.0 -0.224138
v 0.01 0.0 -0.224138
v 0.03 0.0 -0.224138
v 0.05 0.0 -0.224138
v 0.07 0.0 -0.224138
v 0.09 0.0 -0.224138
v 0.1 0.0 -0.224138
v 0.0 0.0 -0.241379
v 0.02 0.0 -0.241379
v 0.04 0.0 -0.241379
v 0.06 0.0 -0.241379
v 0.08 0.0 -0.241379
v 0.1 0.0 -0.241379
v 0.0 0.0 -0.258621
v 0.01 0.0 -0.258621
v 0.03 0.0 -0.258621
v 0.05 0.0 -0.258621
v 0.07 0.0 -0.258621
v 0.09 0.0 -0.258621
v 0.1 0.0 -0.258621
v 0.0 0.0 -0.275862
v 0.02 0.0 -0.275862
v 0.04 0.0 -0.275862
v 0.06 0.0 -0.275862
v 0.08 0.0 -0.275862
v 0.1 0.0 -0.275862
v 0.0 0.0 -0.293103
v 0.01 0.0 -0.293103
v 0.03 0.0 -0.293103
v 0.05 0.0 -0.293103
v 0.07 0.0 -0.293103
v 0.09 0.0 -0.293103
v 0.1 0.0 -0.293103
v 0.0 0.0 -0.310345
v 0.02 0.0 -0.310345
v 0.04 0.0 -0.310345
v 0.06 0.0 -0.310345
v 0.08 0.0 -0.310345
v 0.1 0.0 -0.310345
v 0.0 0.0 -0.327586
v 0.01 0.0 -0.327586
v 0.03 0.0 -0.327586
v 0.05 0.0 -0.327586
v 0.07 0.0 -0.327586
v 0.09 0.0 -0.327586
v 0.1 0.0 -0.327586
v 0.0 0.0 -0.344828
v 0.02 0.0 -0.344828
v 0.04 0.0 -0.344828
v 0.06 0.0 -0.344828
v 0.08 0.0 -0.344828
v 0.1 0.0 -0.344828
v 0.0 0.0 -0.362069
v 0.01 0.0 -0.362069
v 0.03 0.0 -0.362069
v 0.05 0.0 -0.362069
v 0.07 0.0 -0.362069
v 0.09 0.0 -0.362069
v 0.1 0.0 -0.362069
v 0.0 0.0 -0.37931
v 0.02 0.0 -0.37931
v 0.04 0.0 -0.37931
v 0.06 0.0 -0.37931
v 0.08 0.0 -0.37931
v 0.1 0.0 -0.37931
v 0.0 0.0 -0.396552
v 0.01 0.0 -0.396552
v 0.03 0.0 -0.396552
v 0.05 0.0 -0.396552
v 0.07 0.0 -0.396552
v 0.09 0.0 -0.396552
v 0.1 0.0 -0.396552
v 0.0 0.0 -0.413793
v 0.02 0.0 -0.413793
v 0.04 0.0 -0.413793
v 0.06 0.0 -0.413793
v 0.08 0.0 -0.413793
v 0.1 0.0 -0.413793
v 0.0 0.0 -0.431034
v 0.01 0.0 -0.431034
v 0.03 0.0 -0.431034
v 0.05 0.0 -0.431034
v 0.07 0.0 -0.431034
v 0.09 0.0 -0.431034
v 0.1 0.0 -0.431034
v 0.0 0.0 -0.448276
v 0.02 0.0 -0.448276
v 0.04 0.0 -0.448276
v 0.06 0.0 -0.448276
v 0.08 0.0 -0.448276
v 0.1 0.0 -0.448276
v 0.0 0.0 -0.465517
v 0.01 0.0 -0.465517
v 0.03 0.0 -0.465517
v 0.05 0.0 -0.465517
v 0.07 0.0 -0.465517
v 0.09 0.0 -0.465517
v 0.1 0.0 -0.465517
v 0.0 0.0 -0.482759
v 0.02 0.0 -0.482759
v 0.04 0.0 -0.482759
v 0.06 0.0 -0.482759
v 0.08 0.0 -0.482759
v 0.1 0.0 -0.482759
v 0.0 0.0 -0.5
v 0.01 0.0 -0.5
v 0.03 0.0 -0.5
v 0.05 0.0 -0.5
v 0.07 0.0 -0.5
v 0.09 0.0 -0.5
v 0.1 0.0 -0.5
f 1 8 7
f 1 2 8
f 2 9 8
f 2 3 9
f 3 10 9
f 3 4 10
f 4 11 10
f 4 5 11
f 5 12 11
f 5 6 12
f 6 13 12
f 7 8 14
f 8 15 14
f 8 9 15
f 9 16 15
f 9 10 16
f 10 17 16
f 10 11 17
f 11 18 17
f 11 12 18
f 12 19 18
f 12 13 19
f 14 21 20
f 14 15 21
f 15 22 21
f 15 16 22
f 16 23 22
f 16 17 23
f 17 24 23
f 17 18 24
f 18 25 24
f 18 19 25
f 19 26 25
f 20 21 27
f 21 28 27
f 21 22 28
f 22 29 28
f 22 23 29
f 23 30 29
f 23 24 30
f 24 31 30
f 24 25 31
f 25 32 31
f 25 26 32
f 27 34 33
f 27 28 34
f 28 35 34
f 28 29 35
f 29 36 35
f 29 30 36
f 30 37 36
f 30 31 37
f 31 38 37
f 31 32 38
f 32 39 38
f 33 34 40
f 34 41 40
f 34 35 41
f 35 42 41
f 35 36 42
f 36 43 42
f 36 37 43
f 37 44 43
f 37 38 44
f 38 45 44
f 38 39 45
f 40 47 46
f 40 41 47
f 41 48 47
f 41 42 48
f 42 49 48
f 42 43 49
f 43 50 49
f 43 44 50
f 44 51 50
f 44 45 51
f 45 52 51
f 46 47 53
f 47 54 53
f 47 48 54
f 48 55 54
f 48 49 55
f 49 56 55
f 49 50 56
f 50 57 56
f 50 51 57
f 51 58 57
f 51 52 58
f 53 60 59
f 53 54 60
f 54 61 60
f 54 55 61
f 55 62 61
f 55 56 62
f 56 63 62
f 56 57 63
f 57 64 63
f 57 58 64
f 58 65 64
f 59 60 66
f 60 67 66
f 60 61 67
f 61 68 67
f 61 62 68
f 62 69 68
f 62 63 69
f 63 70 69
f 63 64 70
f 64 71 70
f 64 65 71
f 66 73 72
f 66 67 73
f 67 74 73
f 67 68 74
f 68 75 74
f 68 69 75
f 69 76 75
f 69 70 76
f 70 77 76
f 70 71 77
f 71 78 77
f 72 73 79
f 73 80 79
f 73 74 80
f 74 81 80
f 74 75 81
f 75 82 81
f 75 76 82
f 76 83 82
f 76 77 83
f 77 84 83
f 77 78 84
f 79 86 85
f 79 80 86
f 80 87 86
f 80 81 87
f 81 88 87
f 81 82 88
f 82 89 88
f 82 83 89
f 83 90 89
f 83 84 90
f 84 91 90
f 85 86 92
f 86 93 92
f 86 87 93
f 87 94 93
f 87 88 94
f 88 95 94
f 88 89 95
f 89 96 95
f 89 90 96
f 90 97 96
f 90 91 97
f 92 99 98
f 92 93 99
f 93 100 99
f 93 94 100
f 94 101 100
f 94 95 101
f 95 102 101
f 95 96 102
f 96 103 102
f 96 97 103
f 97 104 103
f 98 99 105
f 99 106 105
f 99 100 106
f 100 107 106
f 100 101 107
f 101 108 107
f 101 102 108
f 102 109 108
f 102 103 109
f 103 110 109
f 103 104 110
f 105 112 111
f 105 106 112
f 106 113 112
f 106 107 113
f 107 114 113
f 107 108 114
f 108 115 114
f 108 109 115
f 109 116 115
f 109 110 116
f 110 117 116
f 111 112 118
f 112 119 118
f 112 113 119
f 113 120 119
f 113 114 120
f 114 121 120
f 114 115 121
f 115 122 121
f 115 116 122
f 116 123 122
f 116 117 123
f 118 125 124
f 118 119 125
f 119 126 125
f 119 120 126
f 120 127 126
f 120 121 127
f 121 128 127
f 121 122 128
f 122 129 128
f 122 123 129
f 123 130 129
f 124 125 131
f 125 132 131
f 125 126 132
f 126 133 132
f 126 127 133
f 127 134 133
f 127 128 134
f 128 135 134
f 128 129 135
f 129 136 135
f 129 130 136
f 131 138 137
f 131 132 138
f 132 139 138
f 132 133 139
f 133 140 139
f 133 134 140
f 134 141 140
f 134 135 141
f 135 142 141
f 135 136 142
f 136 143 142
f 137 138 144
f 138 145 144
f 138 139 145
f 139 146 145
f 139 140 146
f 140 147 146
f 140 141 147
f 141 148 147
f 141 142 148
f 142 149 148
f 142 143 149
f 144 151 150
f 144 145 151
f 145 152 151
f 145 146 152
f 146 153 152
f 146 147 153
f 147 154 153
f 147 148 154
f 148 155 154
f 148 149 155
f 149 156 155
f 150 151 157
f 151 158 157
f 151 152 158
f 152 159 158
f 152 153 159
f 153 160 159
f 153 154 160
f 154 161 160
f 154 155 161
f 155 162 161
f 155 156 162
f 157 164 163
f 157 158 164
f 158 165 164
f 158 159 165
f 159 166 165
f 159 160 166
f 160 167 166
f 160 161 167
f 161 168 167
f 161 162 168
f 162 169 168
f 163 164 170
f 164 171 170
f 164 165 171
f 165 172 171
f 165 166 172
f 166 173 172
f 166 167 173
f 167 174 173
f 167 168 174
f 168 175 174
f 168 169 175
f 170 177 176
f 170 171 177
f 171 178 177
f 171 172 178
f 172 179 178
f 172 173 179
f 173 180 179
f 173 174 180
f 174 181 180
f 174 175 181
f 175 182 181
f 176 177 183
f 177 184 183
f 177 178 184
f 178 185 184
f 178 179 185
f 179 186 185
f 179 180 186
f 180 187 186
f 180 181 187
f 181 188 187
f 181 182 188
f 183 190 189
f 183 184 190
f 184 191 190
f 184 185 191
f 185 192 191
f 185 186 192
f 186 193 192
f 186 187 193
f 187 194 193
f 187 188 194
f 188 195 194
