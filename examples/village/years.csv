year,budget,target_kwh
2027,25000,380000
2028,60000,250000
2029,45000,200000
2030,45000,150000
