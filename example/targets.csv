indicator,region,margin
bed net use,national,2.5%
bed net use,*,7.5%
clean water,national,3%
clean water,*,10%
clinic access,national,3.5%
clinic access,*,8%
clinic access,Karamoja,10%
