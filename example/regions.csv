region,villages,households,village_cost,household_cost,nonresponse,max_villages,max_per_village
Kampala,850,530000,180000,22000,18%,,30
Central,12500,2700000,380000,18000,9%,,30
Eastern,21000,2400000,420000,16000,6%,,30
Northern,14000,1900000,560000,17000,7%,,30
Western,19500,2600000,480000,17000,6%,,30
Karamoja,2200,290000,900000,24000,12%,45,30
