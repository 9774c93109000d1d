indicator,region,margin
bed net use,*,12%
clean water,national,9%
