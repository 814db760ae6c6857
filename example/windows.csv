apartment,x,y,z,facing
Harbor House 402,0,20,14,0
Harbor House 3101,0,20,110,0
Harbor House 3101,20,0,110,90
Harbor House 3104,0,-20,110,180
