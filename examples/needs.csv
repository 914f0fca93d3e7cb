name,scale,min,max,width,whole,include,group
Years,linear,2015,2025,400,yes,,
Bars,linear,35,97,400,,0,
North,linear,10,40,800,yes,,Stores
South,linear,35,97,400,yes,0 1.2e2,Stores
