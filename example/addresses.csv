name,lat,lon,radius
Depot,52.07800,5.08600,150
Bakker Bakery,52.09150,5.11900,
