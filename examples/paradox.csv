region,population
Highlands,600000
Lowlands,600000
Isles,200000
