point,x,y,z
1,0.0,0.0,2.0
5,0.1,0.0,2.0
9,0.2,0.0,2.0
13,0.3,0.0,2.0
17,0.4,0.0,2.0
21,0.5,0.0,2.0
25,0.5,0.1,2.0
