from,to,max_c,min_c
2026-07-01 09:00,2026-07-02 09:00,-18.5,-23.0
2026-07-02 09:00,2026-07-03 09:00,-19.1,-22.9
2026-07-03 09:00,2026-07-04 09:00,-21.7,-24.6
2026-07-04 09:00,2026-07-05 09:00,-21.2,-28.0
2026-07-05 09:00,2026-07-06 09:00,-25.5,-29.1
2026-07-06 09:00,2026-07-07 09:00,-27.9,-31.0
2026-07-07 09:00,2026-07-08 09:00,-28.5,-32.0
2026-07-08 09:00,2026-07-09 09:00,-28.9,-32.4
2026-07-09 09:00,2026-07-10 09:00,-26.5,-33.9
2026-07-10 09:00,2026-07-11 09:00,-22.8,-26.9
2026-07-11 09:00,2026-07-12 09:00,-15.4,-22.6
2026-07-12 09:00,2026-07-15 09:00,-6.1,-24.6
2026-07-15 09:00,2026-07-16 09:00,-23.0,-29.7
2026-07-16 09:00,2026-07-17 09:00,-25.6,-29.3
2026-07-17 09:00,2026-07-18 09:00,-27.7,-32.2
2026-07-18 09:00,2026-07-19 09:00,-28.6,-32.4
2026-07-19 09:00,2026-07-20 09:00,-27.0,-31.1
2026-07-20 09:00,2026-07-21 09:00,-23.9,-29.4
2026-07-21 09:00,2026-07-22 09:00,-22.9,-29.1
2026-07-22 09:00,2026-07-23 09:00,-20.2,-23.1
2026-07-23 09:00,2026-07-24 09:00,-19.8,-23.2
2026-07-24 09:00,2026-07-25 09:00,-17.2,-22.8
2026-07-25 09:00,2026-07-26 09:00,-20.5,-26.4
2026-07-26 09:00,2026-07-27 09:00,-22.7,-30.4
2026-07-27 09:00,2026-07-28 09:00,-26.1,-34.2
2026-07-28 09:00,2026-07-29 09:00,-29.9,-33.8
2026-07-29 09:00,2026-07-30 09:00,-29.1,-31.9
2026-07-30 09:00,2026-07-31 09:00,-25.3,-31.4
2026-07-31 09:00,2026-08-01 09:00,-24.4,-28.2
