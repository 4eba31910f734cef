step,Highgate inflow,Millrace inflow
1,60,5
2,62,5
3,65,5
4,70,6
5,72,6
6,70,6
7,66,5
8,64,5
