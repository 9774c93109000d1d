indicator,region,rate,icc
bed net use,*,60%,0.08
bed net use,Karamoja,40%,0.12
clean water,*,75%,0.30
clean water,Kampala,93%,0.10
clean water,Karamoja,65%,0.35
clinic access,*,70%,0.22
clinic access,Kampala,90%,0.05
clinic access,Northern,55%,0.28
clinic access,Karamoja,35%,0.30
