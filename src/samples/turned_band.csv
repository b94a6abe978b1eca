point,x,y,z
1,0.5,0.2,2.0
2,0.5,0.16,2.0
3,0.5,0.12,2.0
4,0.5,0.08,2.0
5,0.5,0.04,2.0
6,0.5,0.0,2.0
92,0.0,0.2,2.0
93,0.0,0.16,2.0
94,0.0,0.12,2.0
95,0.0,0.08,2.0
96,0.0,0.04,2.0
97,0.0,0.0,2.0
