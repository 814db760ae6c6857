target,x,y,width,depth,bearing,base,top,label,threshold
Sea,0,2000,4000,2000,0,0,0,Sea view,50
Fireworks,3000,-500,400,400,0,200,700,Fireworks view,75
