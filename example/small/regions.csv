region,villages,households,village_cost,household_cost,nonresponse,max_villages
Acholi,3000,360000,400000,20000,10%,
Karamoja,2200,240000,900000,25000,10%,20
