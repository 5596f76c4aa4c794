building,measure,cost,heat_saving_percent,peak_saving_percent,life_years,needs_vacancy
School,Loft,14000,15,15,30,no
School,Walls,58000,30,30,30,yes
Library,Loft,7500,18,18,30,no
Library,Windows,42000,8,8,25,no
Library,Floor,9000,10,10,30,yes
