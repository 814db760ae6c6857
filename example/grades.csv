target,label,threshold
Sea,Full sea view,80
Sea,Partial sea view,25
Sea,Sea glimpse,10
