van,address,from,to
Van 1,Bakker Bakery,2026-12-01 08:00,2026-12-01 08:15
Van 1,Bakker Bakery,2026-12-01 08:20,2026-12-01 08:40
Van 1,Bakker Bakery,2026-12-01 09:00,2026-12-01 10:00
Van 1,Depot,2026-12-01 08:15,2026-12-01 08:40
