building,heat_kwh,peak_kw,efficiency_percent,fuel_price,age_years,life_years,vacant_years
School,240000,140,78,0.08,17,20,2028
Library,90000,55,82,0.08,9,20,
