v 0.0 0.0 0.0
v 0.04 0.0 0.0
v 0.08 0.0 0.0
v 0.12 0.0 0.0
v 0.16 0.0 0.0
v 0.2 0.0 0.0
v 0.24 0.0 0.0
v 0.28 0.0 0.0
v 0.32 0.0 0.0
v 0.36 0.0 0.0
v 0.4 0.0 0.0
v 0.44 0.0 0.0
v 0.48 0.0 0.0
v 0.52 0.0 0.0
v 0.56 0.0 0.0
v 0.6 0.0 0.0
v 0.64 0.0 0.0
v 0.68 0.0 0.0
v 0.72 0.0 0.0
v 0.76 0.0 0.0
v 0.8 0.0 0.0
v 0.0 0.033333333 0.0
v 0.02 0.033333333 0.0
v 0.06 0.033333333 0.0
v 0.1 0.033333333 0.0
v 0.14 0.033333333 0.0
v 0.18 0.033333333 0.0
v 0.22 0.033333333 0.0
v 0.26 0.033333333 0.0
v 0.3 0.033333333 0.0
v 0.34 0.033333333 0.0
v 0.38 0.033333333 0.0
v 0.42 0.033333333 0.0
v 0.46 0.033333333 0.0
v 0.5 0.033333333 0.0
v 0.54 0.033333333 0.0
v 0.58 0.033333333 0.0
v 0.62 0.033333333 0.0
v 0.66 0.033333333 0.0
v 0.7 0.033333333 0.0
v 0.74 0.033333333 0.0
v 0.78 0.033333333 0.0
v 0.8 0.033333333 0.0
v 0.0 0.066666667 0.0
v 0.04 0.066666667 0.0
v 0.08 0.066666667 0.0
v 0.12 0.066666667 0.0
v 0.16 0.066666667 0.0
v 0.2 0.066666667 0.0
v 0.24 0.066666667 0.0
v 0.28 0.066666667 0.0
v 0.32 0.066666667 0.0
v 0.36 0.066666667 0.0
v 0.4 0.066666667 0.0
v 0.44 0.066666667 0.0
v 0.48 0.066666667 0.0
v 0.52 0.066666667 0.0
v 0.56 0.066666667 0.0
v 0.6 0.066666667 0.0
v 0.64 0.066666667 0.0
v 0.68 0.066666667 0.0
v 0.72 0.066666667 0.0
v 0.76 0.066666667 0.0
v 0.8 0.066666667 0.0
v 0.0 0.1 0.0
v 0.02 0.1 0.0
v 0.06 0.1 0.0
v 0.1 0.1 0.0
v 0.14 0.1 0.0
v 0.18 0.1 0.0
v 0.22 0.1 0.0
v 0.26 0.1 0.0
v 0.3 0.1 0.0
v 0.34 0.1 0.0
v 0.38 0.1 0.0
v 0.42 0.1 0.0
v 0.46 0.1 0.0
v 0.5 0.1 0.0
v 0.54 0.1 0.0
v 0.58 0.1 0.0
v 0.62 0.1 0.0
v 0.66 0.1 0.0
v 0.7 0.1 0.0
v 0.74 0.1 0.0
v 0.78 0.1 0.0
v 0.8 0.1 0.0
v 0.0 0.133333333 0.0
v 0.04 0.133333333 0.0
v 0.08 0.133333333 0.0
v 0.12 0.133333333 0.0
v 0.16 0.133333333 0.0
v 0.2 0.133333333 0.0
v 0.24 0.133333333 0.0
v 0.28 0.133333333 0.0
v 0.32 0.133333333 0.0
v 0.36 0.133333333 0.0
v 0.4 0.133333333 0.0
v 0.44 0.133333333 0.0
v 0.48 0.133333333 0.0
v 0.52 0.133333333 0.0
v 0.56 0.133333333 0.0
v 0.6 0.133333333 0.0
v 0.64 0.133333333 0.0
v 0.68 0.133333333 0.0
v 0.72 0.133333333 0.0
v 0.76 0.133333333 0.0
v 0.8 0.133333333 0.0
v 0.0 0.166666667 0.0
v 0.02 0.166666667 0.0
v 0.06 0.166666667 0.0
v 0.1 0.166666667 0.0
v 0.14 0.166666667 0.0
v 0.18 0.166666667 0.0
v 0.22 0.166666667 0.0
v 0.26 0.166666667 0.0
v 0.3 0.166666667 0.0
v 0.34 0.166666667 0.0
v 0.38 0.166666667 0.0
v 0.42 0.166666667 0.0
v 0.46 0.166666667 0.0
v 0.5 0.166666667 0.0
v 0.54 0.166666667 0.0
v 0.58 0.166666667 0.0
v 0.62 0.166666667 0.0
v 0.66 0.166666667 0.0
v 0.7 0.166666667 0.0
v 0.74 0.166666667 0.0
v 0.78 0.166666667 0.0
v 0.8 0.166666667 0.0
v 0.0 0.2 0.0
v 0.04 0.2 0.0
v 0.08 0.2 0.0
v 0.12 0.2 0.0
v 0.16 0.2 0.0
v 0.2 0.2 0.0
v 0.24 0.2 0.0
v 0.28 0.2 0.0
v 0.32 0.2 0.0
v 0.36 0.2 0.0
v 0.4 0.2 0.0
v 0.44 0.2 0.0
v 0.48 0.2 0.0
v 0.52 0.2 0.0
v 0.56 0.2 0.0
v 0.6 0.2 0.0
v 0.64 0.2 0.0
v 0.68 0.2 0.0
v 0.72 0.2 0.0
v 0.76 0.2 0.0
v 0.8 0.2 0.0
v 0.0 0.233333333 0.0
v 0.02 0.233333333 0.0
v 0.06 0.233333333 0.0
v 0.1 0.233333333 0.0
v 0.14 0.233333333 0.0
v 0.18 0.233333333 0.0
v 0.22 0.233333333 0.0
v 0.26 0.233333333 0.0
v 0.3 0.233333333 0.0
v 0.34 0.233333333 0.0
v 0.38 0.233333333 0.0
v 0.42 0.233333333 0.0
v 0.46 0.233333333 0.0
v 0.5 0.233333333 0.0
v 0.54 0.233333333 0.0
v 0.58 0.233333333 0.0
v 0.62 0.233333333 0.0
v 0.66 0.233333333 0.0
v 0.7 0.233333333 0.0
v 0.74 0.233333333 0.0
v 0.78 0.233333333 0.0
v 0.8 0.233333333 0.0
v 0.0 0.266666667 0.0
v 0.04 0.266666667 0.0
v 0.08 0.266666667 0.0
v 0.12 0.266666667 0.0
v 0.16 0.266666667 0.0
v 0.2 0.266666667 0.0
v 0.24 0.266666667 0.0
v 0.28 0.266666667 0.0
v 0.32 0.266666667 0.0
v 0.36 0.266666667 0.0
v 0.4 0.266666667 0.0
v 0.44 0.266666667 0.0
v 0.48 0.266666667 0.0
v 0.52 0.266666667 0.0
v 0.56 0.266666667 0.0
v 0.6 0.266666667 0.0
v 0.64 0.266666667 0.0
v 0.68 0.266666667 0.0
v 0.72 0.266666667 0.0
v 0.76 0.266666667 0.0
v 0.8 0.266666667 0.0
v 0.0 0.3 0.0
v 0.02 0.3 0.0
v 0.06 0.3 0.0
v 0.1 0.3 0.0
v 0.14 0.3 0.0
v 0.18 0.3 0.0
v 0.22 0.3 0.0
v 0.26 0.3 0.0
v 0.3 0.3 0.0
v 0.34 0.3 0.0
v 0.38 0.3 0.0
v 0.42 0.3 0.0
v 0.46 0.3 0.0
v 0.5 0.3 0.0
v 0.54 0.3 0.0
v 0.58 0.3 0.0
v 0.62 0.3 0.0
v 0.66 0.3 0.0
v 0.7 0.3 0.0
v 0.74 0.3 0.0
v 0.78 0.3 0.0
v 0.8 0.3 0.0
v 0.0 0.333333333 0.0
v 0.04 0.333333333 0.0
v 0.08 0.333333333 0.0
v 0.12 0.333333333 0.0
v 0.16 0.333333333 0.0
v 0.2 0.333333333 0.0
v 0.24 0.333333333 0.0
v 0.28 0.333333333 0.0
v 0.32 0.333333333 0.0
v 0.36 0.333333333 0.0
v 0.4 0.333333333 0.0
v 0.44 0.333333333 0.0
v 0.48 0.333333333 0.0
v 0.52 0.333333333 0.0
v 0.56 0.333333333 0.0
v 0.6 0.333333333 0.0
v 0.64 0.333333333 0.0
v 0.68 0.333333333 0.0
v 0.72 0.333333333 0.0
v 0.76 0.333333333 0.0
v 0.8 0.333333333 0.0
v 0.0 0.366666667 0.0
v 0.02 0.366666667 0.0
v 0.06 0.366666667 0.0
v 0.1 0.366666667 0.0
v 0.14 0.366666667 0.0
v 0.18 0.366666667 0.0
v 0.22 0.366666667 0.0
v 0.26 0.366666667 0.0
v 0.3 0.366666667 0.0
v 0.34 0.366666667 0.0
v 0.38 0.366666667 0.0
v 0.42 0.366666667 0.0
v 0.46 0.366666667 0.0
v 0.5 0.366666667 0.0
v 0.54 0.366666667 0.0
v 0.58 0.366666667 0.0
v 0.62 0.366666667 0.0
v 0.66 0.366666667 0.0
v 0.7 0.366666667 0.0
v 0.74 0.366666667 0.0
v 0.78 0.366666667 0.0
v 0.8 0.366666667 0.0
v 0.0 0.4 0.0
v 0.04 0.4 0.0
v 0.08 0.4 0.0
v 0.12 0.4 0.0
v 0.16 0.4 0.0
v 0.2 0.4 0.0
v 0.24 0.4 0.0
v 0.28 0.4 0.0
v 0.32 0.4 0.0
v 0.36 0.4 0.0
v 0.4 0.4 0.0
v 0.44 0.4 0.0
v 0.48 0.4 0.0
v 0.52 0.4 0.0
v 0.56 0.4 0.0
v 0.6 0.4 0.0
v 0.64 0.4 0.0
v 0.68 0.4 0.0
v 0.72 0.4 0.0
v 0.76 0.4 0.0
v 0.8 0.4 0.0
f 1 23 22
f 1 2 23
f 2 24 23
f 2 3 24
f 3 25 24
f 3 4 25
f 4 26 25
f 4 5 26
f 5 27 26
f 5 6 27
f 6 28 27
f 6 7 28
f 7 29 28
f 7 8 29
f 8 30 29
f 8 9 30
f 9 31 30
f 9 10 31
f 10 32 31
f 10 11 32
f 11 33 32
f 11 12 33
f 12 34 33
f 12 13 34
f 13 35 34
f 13 14 35
f 14 36 35
f 14 15 36
f 15 37 36
f 15 16 37
f 16 38 37
f 16 17 38
f 17 39 38
f 17 18 39
f 18 40 39
f 18 19 40
f 19 41 40
f 19 20 41
f 20 42 41
f 20 21 42
f 21 43 42
f 22 23 44
f 23 45 44
f 23 24 45
f 24 46 45
f 24 25 46
f 25 47 46
f 25 26 47
f 26 48 47
f 26 27 48
f 27 49 48
f 27 28 49
f 28 50 49
f 28 29 50
f 29 51 50
f 29 30 51
f 30 52 51
f 30 31 52
f 31 53 52
f 31 32 53
f 32 54 53
f 32 33 54
f 33 55 54
f 33 34 55
f 34 56 55
f 34 35 56
f 35 57 56
f 35 36 57
f 36 58 57
f 36 37 58
f 37 59 58
f 37 38 59
f 38 60 59
f 38 39 60
f 39 61 60
f 39 40 61
f 40 62 61
f 40 41 62
f 41 63 62
f 41 42 63
f 42 64 63
f 42 43 64
f 44 66 65
f 44 45 66
f 45 67 66
f 45 46 67
f 46 68 67
f 46 47 68
f 47 69 68
f 47 48 69
f 48 70 69
f 48 49 70
f 49 71 70
f 49 50 71
f 50 72 71
f 50 51 72
f 51 73 72
f 51 52 73
f 52 74 73
f 52 53 74
f 53 75 74
f 53 54 75
f 54 76 75
f 54 55 76
f 55 77 76
f 55 56 77
f 56 78 77
f 56 57 78
f 57 79 78
f 57 58 79
f 58 80 79
f 58 59 80
f 59 81 80
f 59 60 81
f 60 82 81
f 60 61 82
f 61 83 82
f 61 62 83
f 62 84 83
f 62 63 84
f 63 85 84
f 63 64 85
f 64 86 85
f 65 66 87
f 66 88 87
f 66 67 88
f 67 89 88
f 67 68 89
f 68 90 89
f 68 69 90
f 69 91 90
f 69 70 91
f 70 92 91
f 70 71 92
f 71 93 92
f 71 72 93
f 72 94 93
f 72 73 94
f 73 95 94
f 73 74 95
f 74 96 95
f 74 75 96
f 75 97 96
f 75 76 97
f 76 98 97
f 76 77 98
f 77 99 98
f 77 78 99
f 78 100 99
f 78 79 100
f 79 101 100
f 79 80 101
f 80 102 101
f 80 81 102
f 81 103 102
f 81 82 103
f 82 104 103
f 82 83 104
f 83 105 104
f 83 84 105
f 84 106 105
f 84 85 106
f 85 107 106
f 85 86 107
f 87 109 108
f 87 88 109
f 88 110 109
f 88 89 110
f 89 111 110
f 89 90 111
f 90 112 111
f 90 91 112
f 91 113 112
f 91 92 113
f 92 114 113
f 92 93 114
f 93 115 114
f 93 94 115
f 94 116 115
f 94 95 116
f 95 117 116
f 95 96 117
f 96 118 117
f 96 97 118
f 97 119 118
f 97 98 119
f 98 120 119
f 98 99 120
f 99 121 120
f 99 100 121
f 100 122 121
f 100 101 122
f 101 123 122
f 101 102 123
f 102 124 123
f 102 103 124
f 103 125 124
f 103 104 125
f 104 126 125
f 104 105 126
f 105 127 126
f 105 106 127
f 106 128 127
f 106 107 128
f 107 129 128
f 108 109 130
f 109 131 130
f 109 110 131
f 110 132 131
f 110 111 132
f 111 133 132
f 111 112 133
f 112 134 133
f 112 113 134
f 113 135 134
f 113 114 135
f 114 136 135
f 114 115 136
f 115 137 136
f 115 116 137
f 116 138 137
f 116 117 138
f 117 139 138
f 117 118 139
f 118 140 139
f 118 119 140
f 119 141 140
f 119 120 141
f 120 142 141
f 120 121 142
f 121 143 142
f 121 122 143
f 122 144 143
f 122 123 144
f 123 145 144
f 123 124 145
f 124 146 145
f 124 125 146
f 125 147 146
f 125 126 147
f 126 148 147
f 126 127 148
f 127 149 148
f 127 128 149
f 128 150 149
f 128 129 150
f 130 152 151
f 130 131 152
f 131 153 152
f 131 132 153
f 132 154 153
f 132 133 154
f 133 155 154
f 133 134 155
f 134 156 155
f 134 135 156
f 135 157 156
f 135 136 157
f 136 158 157
f 136 137 158
f 137 159 158
f 137 138 159
f 138 160 159
f 138 139 160
f 139 161 160
f 139 140 161
f 140 162 161
f 140 141 162
f 141 163 162
f 141 142 163
f 142 164 163
f 142 143 164
f 143 165 164
f 143 144 165
f 144 166 165
f 144 145 166
f 145 167 166
f 145 146 167
f 146 168 167
f 146 147 168
f 147 169 168
f 147 148 169
f 148 170 169
f 148 149 170
f 149 171 170
f 149 150 171
f 150 172 171
f 151 152 173
f 152 174 173
f 152 153 174
f 153 175 174
f 153 154 175
f 154 176 175
f 154 155 176
f 155 177 176
f 155 156 177
f 156 178 177
f 156 157 178
f 157 179 178
f 157 158 179
f 158 180 179
f 158 159 180
f 159 181 180
f 159 160 181
f 160 182 181
f 160 161 182
f 161 183 182
f 161 162 183
f 162 184 183
f 162 163 184
f 163 185 184
f 163 164 185
f 164 186 185
f 164 165 186
f 165 187 186
f 165 166 187
f 166 188 187
f 166 167 188
f 167 189 188
f 167 168 189
f 168 190 189
f 168 169 190
f 169 191 190
f 169 170 191
f 170 192 191
f 170 171 192
f 171 193 192
f 171 172 193
f 173 195 194
f 173 174 195
f 174 196 195
f 174 175 196
f 175 197 196
f 175 176 197
f 176 198 197
f 176 177 198
f 177 199 198
f 177 178 199
f 178 200 199
f 178 179 200
f 179 201 200
f 179 180 201
f 180 202 201
f 180 181 202
f 181 203 202
f 181 182 203
f 182 204 203
f 182 183 204
f 183 205 204
f 183 184 205
f 184 206 205
f 184 185 206
f 185 207 206
f 185 186 207
f 186 208 207
f 186 187 208
f 187 209 208
f 187 188 209
f 188 210 209
f 188 189 210
f 189 211 210
f 189 190 211
f 190 212 211
f 190 191 212
f 191 213 212
f 191 192 213
f 192 214 213
f 192 193 214
f 193 215 214
f 194 195 216
f 195 217 216
f 195 196 217
f 196 218 217
f 196 197 218
f 197 219 218
f 197 198 219
f 198 220 219
f 198 199 220
f 199 221 220
f 199 200 221
f 200 222 221
f 200 201 222
f 201 223 222
f 201 202 223
f 202 224 223
f 202 203 224
f 203 225 224
f 203 204 225
f 204 226 225
f 204 205 226
f 205 227 226
f 205 206 227
f 206 228 227
f 206 207 228
f 207 229 228
f 207 208 229
f 208 230 229
f 208 209 230
f 209 231 230
f 209 210 231
f 210 232 231
f 210 211 232
f 211 233 232
f 211 212 233
f 212 234 233
f 212 213 234
f 213 235 234
f 213 214 235
f 214 236 235
f 214 215 236
f 216 238 237
f 216 217 238
f 217 239 238
f 217 218 239
f 218 240 239
f 218 219 240
f 219 241 240
f 219 220 241
f 220 242 241
f 220 221 242
f 221 243 242
f 221 222 243
f 222 244 243
f 222 223 244
f 223 245 244
f 223 224 245
f 224 246 245
f 224 225 246
f 225 247 246
f 225 226 247
f 226 248 247
f 226 227 248
f 227 249 248
f 227 228 249
f 228 250 249
f 228 229 250
f 229 251 250
f 229 230 251
f 230 252 251
f 230 231 252
f 231 253 252
f 231 232 253
f 232 254 253
f 232 233 254
f 233 255 254
f 233 234 255
f 234 256 255
f 234 235 256
f 235 257 256
f 235 236 257
f 236 258 257
f 237 238 259
f 238 260 259
f 238 239 260
f 239 261 260
f 239 240 261
f 240 262 261
f 240 241 262
f 241 263 262
f 241 242 263
f 242 264 263
f 242 243 264
f 243 265 264
f 243 244 265
f 244 266 265
f 244 245 266
f 245 267 266
f 245 246 267
f 246 268 267
f 246 247 268
f 247 269 268
f 247 248 269
f 248 270 269
f 248 249 270
f 249 271 270
f 249 250 271
f 250 272 271
f 250 251 272
f 251 273 272
f 251 252 273
f 252 274 273
f 252 253 274
f 253 275 274
f 253 254 275
f 254 276 275
f 254 255 276
f 255 277 276
f 255 256 277
f 256 278 277
f 256 257 278
f 257 279 278
f 257 258 279
