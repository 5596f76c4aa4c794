building,measure,fixed_cost,cost_per_kw,max_kw,efficiency_percent,fuel_price,life_years,needs_vacancy
School,Gas boiler,8000,150,,92,0.08,20,no
School,Heat pump,20000,800,100,320,0.26,20,no
Library,Heat pump,9000,750,50,320,0.26,20,no
