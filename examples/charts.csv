name,scale,min,max,width
CPU use,linear,0,97,400
Load average,linear,1,1.5,400
Drawdown,linear,-1,0,800
Odometer,linear,2000000,2000012,400
Clock drift,linear,0,0.0000005,400
Revenue,linear,0,4800000,400
Orders,linear,0,125,400
Latency,log,1,100,480
File sizes,log,1,90000,100
Tank pressure,log,41,47,400
Queue length,log,0,1000,400
