v 0.0 0.0 0.0
v 0.035127 0.0 0.0
v 0.084309 0.0 0.0
v 0.129061 0.0 0.0
v 0.170156 0.0 0.0
v 0.205827 0.0 0.0
v 0.248779 0.0 0.0
v 0.291835 0.0 0.0
v 0.338902 0.0 0.0
v 0.375419 0.0 0.0
v 0.414532 0.0 0.0
v 0.458127 0.0 0.0
v 0.5 0.0 0.0
v 0.0 0.030591 0.0
v 0.032536 0.044068 0.0
v 0.092997 0.041864 0.0
v 0.122872 0.033407 0.0
v 0.166711 0.049642 0.0
v 0.213744 0.040792 0.0
v 0.257206 0.034644 0.0
v 0.291942 0.049049 0.0
v 0.334889 0.039183 0.0
v 0.370386 0.04096 0.0
v 0.425809 0.030114 0.0
v 0.464006 0.04641 0.0
v 0.5 0.047724 0.0
v 0.0 0.08481 0.0
v 0.047849 0.080374 0.0
v 0.08456 0.078522 0.0
v 0.116122 0.0874 0.0
v 0.168067 0.073997 0.0
v 0.208428 0.079699 0.0
v 0.247136 0.076922 0.0
v 0.292436 0.08247 0.0
v 0.335582 0.079163 0.0
v 0.365559 0.074592 0.0
v 0.410211 0.081689 0.0
v 0.465554 0.085969 0.0
v 0.5 0.085942 0.0
v 0.0 0.126329 0.0
v 0.036773 0.126835 0.0
v 0.086796 0.111665 0.0
v 0.115334 0.110291 0.0
v 0.171778 0.114991 0.0
v 0.200523 0.122496 0.0
v 0.246888 0.11139 0.0
v 0.284859 0.120548 0.0
v 0.326696 0.115458 0.0
v 0.379232 0.119094 0.0
v 0.413107 0.119475 0.0
v 0.448806 0.117731 0.0
v 0.5 0.118418 0.0
v 0.0 0.153761 0.0
v 0.033842 0.167996 0.0
v 0.083536 0.154182 0.0
v 0.127113 0.166341 0.0
v 0.157083 0.150357 0.0
v 0.201263 0.164377 0.0
v 0.243205 0.164092 0.0
v 0.29523 0.160894 0.0
v 0.327745 0.169512 0.0
v 0.380956 0.160332 0.0
v 0.411131 0.16297 0.0
v 0.456231 0.161517 0.0
v 0.5 0.156425 0.0
v 0.0 0.2 0.0
v 0.044286 0.2 0.0
v 0.074509 0.2 0.0
v 0.120972 0.2 0.0
v 0.176025 0.2 0.0
v 0.215844 0.2 0.0
v 0.246128 0.2 0.0
v 0.298837 0.2 0.0
v 0.329541 0.2 0.0
v 0.383786 0.2 0.0
v 0.421544 0.2 0.0
v 0.456657 0.2 0.0
v 0.5 0.2 0.0
f 1 2 15
f 1 15 14
f 2 3 15
f 3 16 15
f 3 4 16
f 4 17 16
f 4 5 18
f 4 18 17
f 5 6 19
f 5 19 18
f 6 7 20
f 6 20 19
f 7 8 20
f 8 21 20
f 8 9 21
f 9 22 21
f 9 10 23
f 9 23 22
f 10 11 24
f 10 24 23
f 11 12 24
f 12 25 24
f 12 13 26
f 12 26 25
f 14 15 27
f 15 28 27
f 15 16 29
f 15 29 28
f 16 17 30
f 16 30 29
f 17 18 30
f 18 31 30
f 18 19 32
f 18 32 31
f 19 20 32
f 20 33 32
f 20 21 33
f 21 34 33
f 21 22 35
f 21 35 34
f 22 23 36
f 22 36 35
f 23 24 36
f 24 37 36
f 24 25 37
f 25 38 37
f 25 26 39
f 25 39 38
f 27 28 41
f 27 41 40
f 28 29 42
f 28 42 41
f 29 30 43
f 29 43 42
f 30 31 44
f 30 44 43
f 31 32 45
f 31 45 44
f 32 33 46
f 32 46 45
f 33 34 47
f 33 47 46
f 34 35 48
f 34 48 47
f 35 36 49
f 35 49 48
f 36 37 50
f 36 50 49
f 37 38 51
f 37 51 50
f 38 39 52
f 38 52 51
f 40 41 53
f 41 54 53
f 41 42 54
f 42 55 54
f 42 43 55
f 43 56 55
f 43 44 57
f 43 57 56
f 44 45 57
f 45 58 57
f 45 46 58
f 46 59 58
f 46 47 60
f 46 60 59
f 47 48 61
f 47 61 60
f 48 49 61
f 49 62 61
f 49 50 62
f 50 63 62
f 50 51 63
f 51 64 63
f 51 52 65
f 51 65 64
f 53 54 66
f 54 67 66
f 54 55 67
f 55 68 67
f 55 56 69
f 55 69 68
f 56 57 69
f 57 70 69
f 57 58 70
f 58 71 70
f 58 59 71
f 59 72 71
f 59 60 72
f 60 73 72
f 60 61 73
f 61 74 73
f 61 62 75
f 61 75 74
f 62 63 76
f 62 76 75
f 63 64 76
f 64 77 76
f 64 65 78
f 64 78 77
