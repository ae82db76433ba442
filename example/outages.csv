instrument,from,to
vane,2026-07-15 03:00,2026-07-15 20:00
barometer,2026-07-22 09:00,2026-07-25 14:00
