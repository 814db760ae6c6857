building,x,y,width,depth,bearing,base,top,completion
Harbor House,0,0,40,40,0,0,140,2015-03-01
Beach Mall,-150,300,500,80,0,0,25,
Pearl Tower,120,250,45,45,40,0,210,2021-11-15
Coral Heights,-30,110,90,60,0,0,20,2028-06-30
Coral Heights,-30,110,60,40,0,20,260,2029-09-30
Falcon Gate,420,-60,70,50,15,0,300,2031-01-31
