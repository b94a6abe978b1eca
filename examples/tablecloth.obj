# A round cloth, 0.8 m across, in 12 rings of points. Points 1-127 lie on a table 0.4 m across.
v 0 0 0
v 0.03333 0 0
v 0.01667 0.02887 0
v -0.01667 0.02887 0
v -0.03333 0 0
v -0.01667 -0.02887 0
v 0.01667 -0.02887 0
v 0.06667 0 0
v 0.05774 0.03333 0
v 0.03333 0.05774 0
v 0 0.06667 0
v -0.03333 0.05774 0
v -0.05774 0.03333 0
v -0.06667 0 0
v -0.05774 -0.03333 0
v -0.03333 -0.05774 0
v 0 -0.06667 0
v 0.03333 -0.05774 0
v 0.05774 -0.03333 0
v 0.1 0 0
v 0.09397 0.0342 0
v 0.0766 0.06428 0
v 0.05 0.0866 0
v 0.01736 0.09848 0
v -0.01736 0.09848 0
v -0.05 0.0866 0
v -0.0766 0.06428 0
v -0.09397 0.0342 0
v -0.1 0 0
v -0.09397 -0.0342 0
v -0.0766 -0.06428 0
v -0.05 -0.0866 0
v -0.01736 -0.09848 0
v 0.01736 -0.09848 0
v 0.05 -0.0866 0
v 0.0766 -0.06428 0
v 0.09397 -0.0342 0
v 0.13333 0 0
v 0.12879 0.03451 0
v 0.11547 0.06667 0
v 0.09428 0.09428 0
v 0.06667 0.11547 0
v 0.03451 0.12879 0
v 0 0.13333 0
v -0.03451 0.12879 0
v -0.06667 0.11547 0
v -0.09428 0.09428 0
v -0.11547 0.06667 0
v -0.12879 0.03451 0
v -0.13333 0 0
v -0.12879 -0.03451 0
v -0.11547 -0.06667 0
v -0.09428 -0.09428 0
v -0.06667 -0.11547 0
v -0.03451 -0.12879 0
v 0 -0.13333 0
v 0.03451 -0.12879 0
v 0.06667 -0.11547 0
v 0.09428 -0.09428 0
v 0.11547 -0.06667 0
v 0.12879 -0.03451 0
v 0.16667 0 0
v 0.16302 0.03465 0
v 0.15226 0.06779 0
v 0.13484 0.09796 0
v 0.11152 0.12386 0
v 0.08333 0.14434 0
v 0.0515 0.15851 0
v 0.01742 0.16575 0
v -0.01742 0.16575 0
v -0.0515 0.15851 0
v -0.08333 0.14434 0
v -0.11152 0.12386 0
v -0.13484 0.09796 0
v -0.15226 0.06779 0
v -0.16302 0.03465 0
v -0.16667 0 0
v -0.16302 -0.03465 0
v -0.15226 -0.06779 0
v -0.13484 -0.09796 0
v -0.11152 -0.12386 0
v -0.08333 -0.14434 0
v -0.0515 -0.15851 0
v -0.01742 -0.16575 0
v 0.01742 -0.16575 0
v 0.0515 -0.15851 0
v 0.08333 -0.14434 0
v 0.11152 -0.12386 0
v 0.13484 -0.09796 0
v 0.15226 -0.06779 0
v 0.16302 -0.03465 0
v 0.2 0 0
v 0.19696 0.03473 0
v 0.18794 0.0684 0
v 0.17321 0.1 0
v 0.15321 0.12856 0
v 0.12856 0.15321 0
v 0.1 0.17321 0
v 0.0684 0.18794 0
v 0.03473 0.19696 0
v 0 0.2 0
v -0.03473 0.19696 0
v -0.0684 0.18794 0
v -0.1 0.17321 0
v -0.12856 0.15321 0
v -0.15321 0.12856 0
v -0.17321 0.1 0
v -0.18794 0.0684 0
v -0.19696 0.03473 0
v -0.2 0 0
v -0.19696 -0.03473 0
v -0.18794 -0.0684 0
v -0.17321 -0.1 0
v -0.15321 -0.12856 0
v -0.12856 -0.15321 0
v -0.1 -0.17321 0
v -0.0684 -0.18794 0
v -0.03473 -0.19696 0
v 0 -0.2 0
v 0.03473 -0.19696 0
v 0.0684 -0.18794 0
v 0.1 -0.17321 0
v 0.12856 -0.15321 0
v 0.15321 -0.12856 0
v 0.17321 -0.1 0
v 0.18794 -0.0684 0
v 0.19696 -0.03473 0
v 0.23333 0 0
v 0.23073 0.03478 0
v 0.22297 0.06878 0
v 0.21023 0.10124 0
v 0.19279 0.13144 0
v 0.17105 0.15871 0
v 0.14548 0.18243 0
v 0.11667 0.20207 0
v 0.08525 0.2172 0
v 0.05192 0.22748 0
v 0.01744 0.23268 0
v -0.01744 0.23268 0
v -0.05192 0.22748 0
v -0.08525 0.2172 0
v -0.11667 0.20207 0
v -0.14548 0.18243 0
v -0.17105 0.15871 0
v -0.19279 0.13144 0
v -0.21023 0.10124 0
v -0.22297 0.06878 0
v -0.23073 0.03478 0
v -0.23333 0 0
v -0.23073 -0.03478 0
v -0.22297 -0.06878 0
v -0.21023 -0.10124 0
v -0.19279 -0.13144 0
v -0.17105 -0.15871 0
v -0.14548 -0.18243 0
v -0.11667 -0.20207 0
v -0.08525 -0.2172 0
v -0.05192 -0.22748 0
v -0.01744 -0.23268 0
v 0.01744 -0.23268 0
v 0.05192 -0.22748 0
v 0.08525 -0.2172 0
v 0.11667 -0.20207 0
v 0.14548 -0.18243 0
v 0.17105 -0.15871 0
v 0.19279 -0.13144 0
v 0.21023 -0.10124 0
v 0.22297 -0.06878 0
v 0.23073 -0.03478 0
v 0.26667 0 0
v 0.26439 0.03481 0
v 0.25758 0.06902 0
v 0.24637 0.10205 0
v 0.23094 0.13333 0
v 0.21156 0.16234 0
v 0.18856 0.18856 0
v 0.16234 0.21156 0
v 0.13333 0.23094 0
v 0.10205 0.24637 0
v 0.06902 0.25758 0
v 0.03481 0.26439 0
v 0 0.26667 0
v -0.03481 0.26439 0
v -0.06902 0.25758 0
v -0.10205 0.24637 0
v -0.13333 0.23094 0
v -0.16234 0.21156 0
v -0.18856 0.18856 0
v -0.21156 0.16234 0
v -0.23094 0.13333 0
v -0.24637 0.10205 0
v -0.25758 0.06902 0
v -0.26439 0.03481 0
v -0.26667 0 0
v -0.26439 -0.03481 0
v -0.25758 -0.06902 0
v -0.24637 -0.10205 0
v -0.23094 -0.13333 0
v -0.21156 -0.16234 0
v -0.18856 -0.18856 0
v -0.16234 -0.21156 0
v -0.13333 -0.23094 0
v -0.10205 -0.24637 0
v -0.06902 -0.25758 0
v -0.03481 -0.26439 0
v 0 -0.26667 0
v 0.03481 -0.26439 0
v 0.06902 -0.25758 0
v 0.10205 -0.24637 0
v 0.13333 -0.23094 0
v 0.16234 -0.21156 0
v 0.18856 -0.18856 0
v 0.21156 -0.16234 0
v 0.23094 -0.13333 0
v 0.24637 -0.10205 0
v 0.25758 -0.06902 0
v 0.26439 -0.03481 0
v 0.3 0 0
v 0.29797 0.03483 0
v 0.29191 0.06918 0
v 0.28191 0.10261 0
v 0.26809 0.13464 0
v 0.25065 0.16485 0
v 0.22981 0.19284 0
v 0.20587 0.21821 0
v 0.17915 0.24064 0
v 0.15 0.25981 0
v 0.11882 0.27546 0
v 0.08604 0.2874 0
v 0.05209 0.29544 0
v 0.01744 0.29949 0
v -0.01744 0.29949 0
v -0.05209 0.29544 0
v -0.08604 0.2874 0
v -0.11882 0.27546 0
v -0.15 0.25981 0
v -0.17915 0.24064 0
v -0.20587 0.21821 0
v -0.22981 0.19284 0
v -0.25065 0.16485 0
v -0.26809 0.13464 0
v -0.28191 0.10261 0
v -0.29191 0.06918 0
v -0.29797 0.03483 0
v -0.3 0 0
v -0.29797 -0.03483 0
v -0.29191 -0.06918 0
v -0.28191 -0.10261 0
v -0.26809 -0.13464 0
v -0.25065 -0.16485 0
v -0.22981 -0.19284 0
v -0.20587 -0.21821 0
v -0.17915 -0.24064 0
v -0.15 -0.25981 0
v -0.11882 -0.27546 0
v -0.08604 -0.2874 0
v -0.05209 -0.29544 0
v -0.01744 -0.29949 0
v 0.01744 -0.29949 0
v 0.05209 -0.29544 0
v 0.08604 -0.2874 0
v 0.11882 -0.27546 0
v 0.15 -0.25981 0
v 0.17915 -0.24064 0
v 0.20587 -0.21821 0
v 0.22981 -0.19284 0
v 0.25065 -0.16485 0
v 0.26809 -0.13464 0
v 0.28191 -0.10261 0
v 0.29191 -0.06918 0
v 0.29797 -0.03483 0
v 0.33333 0 0
v 0.33151 0.03484 0
v 0.32605 0.0693 0
v 0.31702 0.10301 0
v 0.30452 0.13558 0
v 0.28868 0.16667 0
v 0.26967 0.19593 0
v 0.24771 0.22304 0
v 0.22304 0.24771 0
v 0.19593 0.26967 0
v 0.16667 0.28868 0
v 0.13558 0.30452 0
v 0.10301 0.31702 0
v 0.0693 0.32605 0
v 0.03484 0.33151 0
v 0 0.33333 0
v -0.03484 0.33151 0
v -0.0693 0.32605 0
v -0.10301 0.31702 0
v -0.13558 0.30452 0
v -0.16667 0.28868 0
v -0.19593 0.26967 0
v -0.22304 0.24771 0
v -0.24771 0.22304 0
v -0.26967 0.19593 0
v -0.28868 0.16667 0
v -0.30452 0.13558 0
v -0.31702 0.10301 0
v -0.32605 0.0693 0
v -0.33151 0.03484 0
v -0.33333 0 0
v -0.33151 -0.03484 0
v -0.32605 -0.0693 0
v -0.31702 -0.10301 0
v -0.30452 -0.13558 0
v -0.28868 -0.16667 0
v -0.26967 -0.19593 0
v -0.24771 -0.22304 0
v -0.22304 -0.24771 0
v -0.19593 -0.26967 0
v -0.16667 -0.28868 0
v -0.13558 -0.30452 0
v -0.10301 -0.31702 0
v -0.0693 -0.32605 0
v -0.03484 -0.33151 0
v 0 -0.33333 0
v 0.03484 -0.33151 0
v 0.0693 -0.32605 0
v 0.10301 -0.31702 0
v 0.13558 -0.30452 0
v 0.16667 -0.28868 0
v 0.19593 -0.26967 0
v 0.22304 -0.24771 0
v 0.24771 -0.22304 0
v 0.26967 -0.19593 0
v 0.28868 -0.16667 0
v 0.30452 -0.13558 0
v 0.31702 -0.10301 0
v 0.32605 -0.0693 0
v 0.33151 -0.03484 0
v 0.36667 0 0
v 0.36501 0.03485 0
v 0.36004 0.06939 0
v 0.35181 0.1033 0
v 0.3404 0.13628 0
v 0.32591 0.16802 0
v 0.30846 0.19823 0
v 0.28822 0.22666 0
v 0.26537 0.25303 0
v 0.24012 0.27711 0
v 0.21269 0.29868 0
v 0.18333 0.31754 0
v 0.15232 0.33353 0
v 0.11992 0.3465 0
v 0.08644 0.35633 0
v 0.05218 0.36293 0
v 0.01745 0.36625 0
v -0.01745 0.36625 0
v -0.05218 0.36293 0
v -0.08644 0.35633 0
v -0.11992 0.3465 0
v -0.15232 0.33353 0
v -0.18333 0.31754 0
v -0.21269 0.29868 0
v -0.24012 0.27711 0
v -0.26537 0.25303 0
v -0.28822 0.22666 0
v -0.30846 0.19823 0
v -0.32591 0.16802 0
v -0.3404 0.13628 0
v -0.35181 0.1033 0
v -0.36004 0.06939 0
v -0.36501 0.03485 0
v -0.36667 0 0
v -0.36501 -0.03485 0
v -0.36004 -0.06939 0
v -0.35181 -0.1033 0
v -0.3404 -0.13628 0
v -0.32591 -0.16802 0
v -0.30846 -0.19823 0
v -0.28822 -0.22666 0
v -0.26537 -0.25303 0
v -0.24012 -0.27711 0
v -0.21269 -0.29868 0
v -0.18333 -0.31754 0
v -0.15232 -0.33353 0
v -0.11992 -0.3465 0
v -0.08644 -0.35633 0
v -0.05218 -0.36293 0
v -0.01745 -0.36625 0
v 0.01745 -0.36625 0
v 0.05218 -0.36293 0
v 0.08644 -0.35633 0
v 0.11992 -0.3465 0
v 0.15232 -0.33353 0
v 0.18333 -0.31754 0
v 0.21269 -0.29868 0
v 0.24012 -0.27711 0
v 0.26537 -0.25303 0
v 0.28822 -0.22666 0
v 0.30846 -0.19823 0
v 0.32591 -0.16802 0
v 0.3404 -0.13628 0
v 0.35181 -0.1033 0
v 0.36004 -0.06939 0
v 0.36501 -0.03485 0
v 0.4 0 0
v 0.39848 0.03486 0
v 0.39392 0.06946 0
v 0.38637 0.10353 0
v 0.37588 0.13681 0
v 0.36252 0.16905 0
v 0.34641 0.2 0
v 0.32766 0.22943 0
v 0.30642 0.25712 0
v 0.28284 0.28284 0
v 0.25712 0.30642 0
v 0.22943 0.32766 0
v 0.2 0.34641 0
v 0.16905 0.36252 0
v 0.13681 0.37588 0
v 0.10353 0.38637 0
v 0.06946 0.39392 0
v 0.03486 0.39848 0
v 0 0.4 0
v -0.03486 0.39848 0
v -0.06946 0.39392 0
v -0.10353 0.38637 0
v -0.13681 0.37588 0
v -0.16905 0.36252 0
v -0.2 0.34641 0
v -0.22943 0.32766 0
v -0.25712 0.30642 0
v -0.28284 0.28284 0
v -0.30642 0.25712 0
v -0.32766 0.22943 0
v -0.34641 0.2 0
v -0.36252 0.16905 0
v -0.37588 0.13681 0
v -0.38637 0.10353 0
v -0.39392 0.06946 0
v -0.39848 0.03486 0
v -0.4 0 0
v -0.39848 -0.03486 0
v -0.39392 -0.06946 0
v -0.38637 -0.10353 0
v -0.37588 -0.13681 0
v -0.36252 -0.16905 0
v -0.34641 -0.2 0
v -0.32766 -0.22943 0
v -0.30642 -0.25712 0
v -0.28284 -0.28284 0
v -0.25712 -0.30642 0
v -0.22943 -0.32766 0
v -0.2 -0.34641 0
v -0.16905 -0.36252 0
v -0.13681 -0.37588 0
v -0.10353 -0.38637 0
v -0.06946 -0.39392 0
v -0.03486 -0.39848 0
v 0 -0.4 0
v 0.03486 -0.39848 0
v 0.06946 -0.39392 0
v 0.10353 -0.38637 0
v 0.13681 -0.37588 0
v 0.16905 -0.36252 0
v 0.2 -0.34641 0
v 0.22943 -0.32766 0
v 0.25712 -0.30642 0
v 0.28284 -0.28284 0
v 0.30642 -0.25712 0
v 0.32766 -0.22943 0
v 0.34641 -0.2 0
v 0.36252 -0.16905 0
v 0.37588 -0.13681 0
v 0.38637 -0.10353 0
v 0.39392 -0.06946 0
v 0.39848 -0.03486 0
f 2 3 1
f 3 4 1
f 4 5 1
f 5 6 1
f 6 7 1
f 7 2 1
f 8 9 2
f 2 9 3
f 9 10 3
f 10 11 3
f 3 11 4
f 11 12 4
f 12 13 4
f 4 13 5
f 13 14 5
f 14 15 5
f 5 15 6
f 15 16 6
f 16 17 6
f 6 17 7
f 17 18 7
f 18 19 7
f 7 19 2
f 19 8 2
f 20 21 8
f 8 21 9
f 21 22 9
f 9 22 10
f 22 23 10
f 23 24 10
f 10 24 11
f 24 25 11
f 11 25 12
f 25 26 12
f 26 27 12
f 12 27 13
f 27 28 13
f 13 28 14
f 28 29 14
f 29 30 14
f 14 30 15
f 30 31 15
f 15 31 16
f 31 32 16
f 32 33 16
f 16 33 17
f 33 34 17
f 17 34 18
f 34 35 18
f 35 36 18
f 18 36 19
f 36 37 19
f 19 37 8
f 37 20 8
f 38 39 20
f 20 39 21
f 39 40 21
f 21 40 22
f 40 41 22
f 22 41 23
f 41 42 23
f 42 43 23
f 23 43 24
f 43 44 24
f 24 44 25
f 44 45 25
f 25 45 26
f 45 46 26
f 46 47 26
f 26 47 27
f 47 48 27
f 27 48 28
f 48 49 28
f 28 49 29
f 49 50 29
f 50 51 29
f 29 51 30
f 51 52 30
f 30 52 31
f 52 53 31
f 31 53 32
f 53 54 32
f 54 55 32
f 32 55 33
f 55 56 33
f 33 56 34
f 56 57 34
f 34 57 35
f 57 58 35
f 58 59 35
f 35 59 36
f 59 60 36
f 36 60 37
f 60 61 37
f 37 61 20
f 61 38 20
f 62 63 38
f 38 63 39
f 63 64 39
f 39 64 40
f 64 65 40
f 40 65 41
f 65 66 41
f 41 66 42
f 66 67 42
f 67 68 42
f 42 68 43
f 68 69 43
f 43 69 44
f 69 70 44
f 44 70 45
f 70 71 45
f 45 71 46
f 71 72 46
f 72 73 46
f 46 73 47
f 73 74 47
f 47 74 48
f 74 75 48
f 48 75 49
f 75 76 49
f 49 76 50
f 76 77 50
f 77 78 50
f 50 78 51
f 78 79 51
f 51 79 52
f 79 80 52
f 52 80 53
f 80 81 53
f 53 81 54
f 81 82 54
f 82 83 54
f 54 83 55
f 83 84 55
f 55 84 56
f 84 85 56
f 56 85 57
f 85 86 57
f 57 86 58
f 86 87 58
f 87 88 58
f 58 88 59
f 88 89 59
f 59 89 60
f 89 90 60
f 60 90 61
f 90 91 61
f 61 91 38
f 91 62 38
f 92 93 62
f 62 93 63
f 93 94 63
f 63 94 64
f 94 95 64
f 64 95 65
f 95 96 65
f 65 96 66
f 96 97 66
f 66 97 67
f 97 98 67
f 98 99 67
f 67 99 68
f 99 100 68
f 68 100 69
f 100 101 69
f 69 101 70
f 101 102 70
f 70 102 71
f 102 103 71
f 71 103 72
f 103 104 72
f 104 105 72
f 72 105 73
f 105 106 73
f 73 106 74
f 106 107 74
f 74 107 75
f 107 108 75
f 75 108 76
f 108 109 76
f 76 109 77
f 109 110 77
f 110 111 77
f 77 111 78
f 111 112 78
f 78 112 79
f 112 113 79
f 79 113 80
f 113 114 80
f 80 114 81
f 114 115 81
f 81 115 82
f 115 116 82
f 116 117 82
f 82 117 83
f 117 118 83
f 83 118 84
f 118 119 84
f 84 119 85
f 119 120 85
f 85 120 86
f 120 121 86
f 86 121 87
f 121 122 87
f 122 123 87
f 87 123 88
f 123 124 88
f 88 124 89
f 124 125 89
f 89 125 90
f 125 126 90
f 90 126 91
f 126 127 91
f 91 127 62
f 127 92 62
f 128 129 92
f 92 129 93
f 129 130 93
f 93 130 94
f 130 131 94
f 94 131 95
f 131 132 95
f 95 132 96
f 132 133 96
f 96 133 97
f 133 134 97
f 97 134 98
f 134 135 98
f 135 136 98
f 98 136 99
f 136 137 99
f 99 137 100
f 137 138 100
f 100 138 101
f 138 139 101
f 101 139 102
f 139 140 102
f 102 140 103
f 140 141 103
f 103 141 104
f 141 142 104
f 142 143 104
f 104 143 105
f 143 144 105
f 105 144 106
f 144 145 106
f 106 145 107
f 145 146 107
f 107 146 108
f 146 147 108
f 108 147 109
f 147 148 109
f 109 148 110
f 148 149 110
f 149 150 110
f 110 150 111
f 150 151 111
f 111 151 112
f 151 152 112
f 112 152 113
f 152 153 113
f 113 153 114
f 153 154 114
f 114 154 115
f 154 155 115
f 115 155 116
f 155 156 116
f 156 157 116
f 116 157 117
f 157 158 117
f 117 158 118
f 158 159 118
f 118 159 119
f 159 160 119
f 119 160 120
f 160 161 120
f 120 161 121
f 161 162 121
f 121 162 122
f 162 163 122
f 163 164 122
f 122 164 123
f 164 165 123
f 123 165 124
f 165 166 124
f 124 166 125
f 166 167 125
f 125 167 126
f 167 168 126
f 126 168 127
f 168 169 127
f 127 169 92
f 169 128 92
f 170 171 128
f 128 171 129
f 171 172 129
f 129 172 130
f 172 173 130
f 130 173 131
f 173 174 131
f 131 174 132
f 174 175 132
f 132 175 133
f 175 176 133
f 133 176 134
f 176 177 134
f 134 177 135
f 177 178 135
f 178 179 135
f 135 179 136
f 179 180 136
f 136 180 137
f 180 181 137
f 137 181 138
f 181 182 138
f 138 182 139
f 182 183 139
f 139 183 140
f 183 184 140
f 140 184 141
f 184 185 141
f 141 185 142
f 185 186 142
f 186 187 142
f 142 187 143
f 187 188 143
f 143 188 144
f 188 189 144
f 144 189 145
f 189 190 145
f 145 190 146
f 190 191 146
f 146 191 147
f 191 192 147
f 147 192 148
f 192 193 148
f 148 193 149
f 193 194 149
f 194 195 149
f 149 195 150
f 195 196 150
f 150 196 151
f 196 197 151
f 151 197 152
f 197 198 152
f 152 198 153
f 198 199 153
f 153 199 154
f 199 200 154
f 154 200 155
f 200 201 155
f 155 201 156
f 201 202 156
f 202 203 156
f 156 203 157
f 203 204 157
f 157 204 158
f 204 205 158
f 158 205 159
f 205 206 159
f 159 206 160
f 206 207 160
f 160 207 161
f 207 208 161
f 161 208 162
f 208 209 162
f 162 209 163
f 209 210 163
f 210 211 163
f 163 211 164
f 211 212 164
f 164 212 165
f 212 213 165
f 165 213 166
f 213 214 166
f 166 214 167
f 214 215 167
f 167 215 168
f 215 216 168
f 168 216 169
f 216 217 169
f 169 217 128
f 217 170 128
f 218 219 170
f 170 219 171
f 219 220 171
f 171 220 172
f 220 221 172
f 172 221 173
f 221 222 173
f 173 222 174
f 222 223 174
f 174 223 175
f 223 224 175
f 175 224 176
f 224 225 176
f 176 225 177
f 225 226 177
f 177 226 178
f 226 227 178
f 227 228 178
f 178 228 179
f 228 229 179
f 179 229 180
f 229 230 180
f 180 230 181
f 230 231 181
f 181 231 182
f 231 232 182
f 182 232 183
f 232 233 183
f 183 233 184
f 233 234 184
f 184 234 185
f 234 235 185
f 185 235 186
f 235 236 186
f 236 237 186
f 186 237 187
f 237 238 187
f 187 238 188
f 238 239 188
f 188 239 189
f 239 240 189
f 189 240 190
f 240 241 190
f 190 241 191
f 241 242 191
f 191 242 192
f 242 243 192
f 192 243 193
f 243 244 193
f 193 244 194
f 244 245 194
f 245 246 194
f 194 246 195
f 246 247 195
f 195 247 196
f 247 248 196
f 196 248 197
f 248 249 197
f 197 249 198
f 249 250 198
f 198 250 199
f 250 251 199
f 199 251 200
f 251 252 200
f 200 252 201
f 252 253 201
f 201 253 202
f 253 254 202
f 254 255 202
f 202 255 203
f 255 256 203
f 203 256 204
f 256 257 204
f 204 257 205
f 257 258 205
f 205 258 206
f 258 259 206
f 206 259 207
f 259 260 207
f 207 260 208
f 260 261 208
f 208 261 209
f 261 262 209
f 209 262 210
f 262 263 210
f 263 264 210
f 210 264 211
f 264 265 211
f 211 265 212
f 265 266 212
f 212 266 213
f 266 267 213
f 213 267 214
f 267 268 214
f 214 268 215
f 268 269 215
f 215 269 216
f 269 270 216
f 216 270 217
f 270 271 217
f 217 271 170
f 271 218 170
f 272 273 218
f 218 273 219
f 273 274 219
f 219 274 220
f 274 275 220
f 220 275 221
f 275 276 221
f 221 276 222
f 276 277 222
f 222 277 223
f 277 278 223
f 223 278 224
f 278 279 224
f 224 279 225
f 279 280 225
f 225 280 226
f 280 281 226
f 226 281 227
f 281 282 227
f 282 283 227
f 227 283 228
f 283 284 228
f 228 284 229
f 284 285 229
f 229 285 230
f 285 286 230
f 230 286 231
f 286 287 231
f 231 287 232
f 287 288 232
f 232 288 233
f 288 289 233
f 233 289 234
f 289 290 234
f 234 290 235
f 290 291 235
f 235 291 236
f 291 292 236
f 292 293 236
f 236 293 237
f 293 294 237
f 237 294 238
f 294 295 238
f 238 295 239
f 295 296 239
f 239 296 240
f 296 297 240
f 240 297 241
f 297 298 241
f 241 298 242
f 298 299 242
f 242 299 243
f 299 300 243
f 243 300 244
f 300 301 244
f 244 301 245
f 301 302 245
f 302 303 245
f 245 303 246
f 303 304 246
f 246 304 247
f 304 305 247
f 247 305 248
f 305 306 248
f 248 306 249
f 306 307 249
f 249 307 250
f 307 308 250
f 250 308 251
f 308 309 251
f 251 309 252
f 309 310 252
f 252 310 253
f 310 311 253
f 253 311 254
f 311 312 254
f 312 313 254
f 254 313 255
f 313 314 255
f 255 314 256
f 314 315 256
f 256 315 257
f 315 316 257
f 257 316 258
f 316 317 258
f 258 317 259
f 317 318 259
f 259 318 260
f 318 319 260
f 260 319 261
f 319 320 261
f 261 320 262
f 320 321 262
f 262 321 263
f 321 322 263
f 322 323 263
f 263 323 264
f 323 324 264
f 264 324 265
f 324 325 265
f 265 325 266
f 325 326 266
f 266 326 267
f 326 327 267
f 267 327 268
f 327 328 268
f 268 328 269
f 328 329 269
f 269 329 270
f 329 330 270
f 270 330 271
f 330 331 271
f 271 331 218
f 331 272 218
f 332 333 272
f 272 333 273
f 333 334 273
f 273 334 274
f 334 335 274
f 274 335 275
f 335 336 275
f 275 336 276
f 336 337 276
f 276 337 277
f 337 338 277
f 277 338 278
f 338 339 278
f 278 339 279
f 339 340 279
f 279 340 280
f 340 341 280
f 280 341 281
f 341 342 281
f 281 342 282
f 342 343 282
f 343 344 282
f 282 344 283
f 344 345 283
f 283 345 284
f 345 346 284
f 284 346 285
f 346 347 285
f 285 347 286
f 347 348 286
f 286 348 287
f 348 349 287
f 287 349 288
f 349 350 288
f 288 350 289
f 350 351 289
f 289 351 290
f 351 352 290
f 290 352 291
f 352 353 291
f 291 353 292
f 353 354 292
f 354 355 292
f 292 355 293
f 355 356 293
f 293 356 294
f 356 357 294
f 294 357 295
f 357 358 295
f 295 358 296
f 358 359 296
f 296 359 297
f 359 360 297
f 297 360 298
f 360 361 298
f 298 361 299
f 361 362 299
f 299 362 300
f 362 363 300
f 300 363 301
f 363 364 301
f 301 364 302
f 364 365 302
f 365 366 302
f 302 366 303
f 366 367 303
f 303 367 304
f 367 368 304
f 304 368 305
f 368 369 305
f 305 369 306
f 369 370 306
f 306 370 307
f 370 371 307
f 307 371 308
f 371 372 308
f 308 372 309
f 372 373 309
f 309 373 310
f 373 374 310
f 310 374 311
f 374 375 311
f 311 375 312
f 375 376 312
f 376 377 312
f 312 377 313
f 377 378 313
f 313 378 314
f 378 379 314
f 314 379 315
f 379 380 315
f 315 380 316
f 380 381 316
f 316 381 317
f 381 382 317
f 317 382 318
f 382 383 318
f 318 383 319
f 383 384 319
f 319 384 320
f 384 385 320
f 320 385 321
f 385 386 321
f 321 386 322
f 386 387 322
f 387 388 322
f 322 388 323
f 388 389 323
f 323 389 324
f 389 390 324
f 324 390 325
f 390 391 325
f 325 391 326
f 391 392 326
f 326 392 327
f 392 393 327
f 327 393 328
f 393 394 328
f 328 394 329
f 394 395 329
f 329 395 330
f 395 396 330
f 330 396 331
f 396 397 331
f 331 397 272
f 397 332 272
f 398 399 332
f 332 399 333
f 399 400 333
f 333 400 334
f 400 401 334
f 334 401 335
f 401 402 335
f 335 402 336
f 402 403 336
f 336 403 337
f 403 404 337
f 337 404 338
f 404 405 338
f 338 405 339
f 405 406 339
f 339 406 340
f 406 407 340
f 340 407 341
f 407 408 341
f 341 408 342
f 408 409 342
f 342 409 343
f 409 410 343
f 410 411 343
f 343 411 344
f 411 412 344
f 344 412 345
f 412 413 345
f 345 413 346
f 413 414 346
f 346 414 347
f 414 415 347
f 347 415 348
f 415 416 348
f 348 416 349
f 416 417 349
f 349 417 350
f 417 418 350
f 350 418 351
f 418 419 351
f 351 419 352
f 419 420 352
f 352 420 353
f 420 421 353
f 353 421 354
f 421 422 354
f 422 423 354
f 354 423 355
f 423 424 355
f 355 424 356
f 424 425 356
f 356 425 357
f 425 426 357
f 357 426 358
f 426 427 358
f 358 427 359
f 427 428 359
f 359 428 360
f 428 429 360
f 360 429 361
f 429 430 361
f 361 430 362
f 430 431 362
f 362 431 363
f 431 432 363
f 363 432 364
f 432 433 364
f 364 433 365
f 433 434 365
f 434 435 365
f 365 435 366
f 435 436 366
f 366 436 367
f 436 437 367
f 367 437 368
f 437 438 368
f 368 438 369
f 438 439 369
f 369 439 370
f 439 440 370
f 370 440 371
f 440 441 371
f 371 441 372
f 441 442 372
f 372 442 373
f 442 443 373
f 373 443 374
f 443 444 374
f 374 444 375
f 444 445 375
f 375 445 376
f 445 446 376
f 446 447 376
f 376 447 377
f 447 448 377
f 377 448 378
f 448 449 378
f 378 449 379
f 449 450 379
f 379 450 380
f 450 451 380
f 380 451 381
f 451 452 381
f 381 452 382
f 452 453 382
f 382 453 383
f 453 454 383
f 383 454 384
f 454 455 384
f 384 455 385
f 455 456 385
f 385 456 386
f 456 457 386
f 386 457 387
f 457 458 387
f 458 459 387
f 387 459 388
f 459 460 388
f 388 460 389
f 460 461 389
f 389 461 390
f 461 462 390
f 390 462 391
f 462 463 391
f 391 463 392
f 463 464 392
f 392 464 393
f 464 465 393
f 393 465 394
f 465 466 394
f 394 466 395
f 466 467 395
f 395 467 396
f 467 468 396
f 396 468 397
f 468 469 397
f 397 469 332
f 469 398 332
