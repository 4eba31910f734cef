step,Highgate turbine,Millrace turbine,Millrace spill
1,25,50,0
2,66,50,0
3,190,50,0
4,190,80,0
5,150,100,0
6,120,150,0
7,10,160,10
8,25,140,0
