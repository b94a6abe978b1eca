point,x,y,z
1,0.127849064,0.0,1.0
2,0.121591686,0.039507534,1.0
3,0.103432066,0.075147795,1.0
4,0.075147795,0.103432066,1.0
5,0.039507534,0.121591686,1.0
6,0.0,0.127849064,1.0
7,-0.039507534,0.121591686,1.0
8,-0.075147795,0.103432066,1.0
9,-0.103432066,0.075147795,1.0
10,-0.121591686,0.039507534,1.0
11,-0.127849064,0.0,1.0
12,-0.121591686,-0.039507534,1.0
13,-0.103432066,-0.075147795,1.0
14,-0.075147795,-0.103432066,1.0
15,-0.039507534,-0.121591686,1.0
16,0.0,-0.127849064,1.0
17,0.039507534,-0.121591686,1.0
18,0.075147795,-0.103432066,1.0
19,0.103432066,-0.075147795,1.0
20,0.121591686,-0.039507534,1.0
21,0.127849064,0.0,1.0
