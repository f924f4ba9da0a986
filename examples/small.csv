predicted,outcome,days
0.6,right,1
0.6,wrong,2
0.9,right,1
0.9,right,2
0.9,right,3
0.9,right,5
0.9,right,10
0.9,wrong,14
0.9,wrong,21
0.9,right,21
0.9,wrong,30
0.9,wrong,45
