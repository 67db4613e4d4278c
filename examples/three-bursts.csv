time_ns,cdn,cloud,isp
0,100,200,100
1000,100,3000,100
2000,100,200,100
3000,0,0,100
4000,0,0,100
5000,0,0,100
6000,1200,1100,100
7000,1100,1200,100
8000,0,100,100
9000,0,0,0
10000,0,0,0
11000,0,0,0
12000,2300,2400,0
