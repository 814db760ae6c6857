target,x,y,width,depth,bearing,base,top,label,threshold
Sea,0,2000,6000,2000,0,0,0,Sea view,50
Sea,2500,-500,2000,5000,20,0,0,Sea view,50
