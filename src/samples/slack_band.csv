point,x,y,z
1,0.0,0.0,0.0
21,0.4,0.0,0.0
22,0.0,0.02,0.0
43,0.4,0.02,0.0
44,0.0,0.04,0.0
64,0.4,0.04,0.0
65,0.0,0.06,0.0
86,0.4,0.06,0.0
87,0.0,0.08,0.0
107,0.4,0.08,0.0
108,0.0,0.1,0.0
129,0.4,0.1,0.0
