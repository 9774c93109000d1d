indicator,region,rate,icc
bed net use,*,60%,0.10
clean water,*,75%,0.25
