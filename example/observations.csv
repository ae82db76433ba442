time,temperature_c,pressure_hpa,wind_dir,wind_kt,gust_kt,visibility_m,remarks
2026-07-01 00:00,-20.9,994.2,120,10,,20000,
2026-07-01 06:00,-21.9,993.8,220,8,,20000,
2026-07-01 12:10,-22.0,994.6,220,7,,20000,
2026-07-01 18:40,-20.0,993.7,VRB,2,,20000,
2026-07-02 00:25,-18.9,994.0,VRB,1,,20000,
2026-07-02 06:10,-20.3,993.8,VRB,2,,20000,
2026-07-02 12:00,-22.6,992.9,CALM,0,,20000,
2026-07-02 18:00,-20.6,992.9,250,3,,20000,
2026-07-03 00:10,-20.0,992.2,VRB,2,,20000,
2026-07-03 06:00,-21.2,991.8,VRB,2,,20000,
2026-07-03 12:10,-22.4,991.9,190,4,,20000,
2026-07-03 18:25,-22.8,990.9,VRB,2,,20000,
2026-07-04 00:10,-22.3,989.7,070,10,,20000,
2026-07-04 06:00,-23.6,989.1,180,7,,20000,
2026-07-04 12:40,-22.0,988.1,210,7,,20000,
2026-07-04 18:00,-22.4,988.7,110,7,,20000,
2026-07-05 00:10,-24.1,987.5,080,17,,20000,
2026-07-05 06:00,-26.9,986.8,120,16,,20000,
2026-07-05 12:40,-26.6,986.0,070,20,,20000,
2026-07-05 18:10,-26.5,986.3,110,17,,20000,
2026-07-06 00:10,-28.9,985.5,030,23,30,20000,
2026-07-06 06:25,-28.1,985.0,120,17,,20000,
2026-07-06 12:00,-30.9,984.3,090,16,,20000,
2026-07-06 18:40,-30.8,984.0,160,8,,20000,
2026-07-07 00:40,-30.3,983.1,050,17,,20000,
2026-07-07 06:25,-28.9,982.3,220,9,,20000,
2026-07-07 12:25,-29.3,983.0,090,11,,20000,
2026-07-07 18:40,-30.7,982.6,210,8,,20000,
2026-07-08 00:00,-30.0,982.4,100,12,,20000,
2026-07-08 06:25,-31.5,981.9,230,5,,20000,
2026-07-08 12:00,-31.2,982.2,110,9,,20000,
2026-07-08 18:25,-32.0,982.1,210,3,,20000,
2026-07-09 00:00,-29.8,981.9,210,9,,20000,
2026-07-09 06:40,-30.5,982.2,CALM,0,,20000,
2026-07-09 12:00,-32.7,982.3,160,4,,20000,
2026-07-09 18:10,-28.7,983.3,250,4,,20000,
2026-07-10 00:25,-29.1,982.6,140,4,,20000,
2026-07-10 06:25,-26.9,983.9,CALM,0,,20000,
2026-07-10 12:25,-26.0,984.6,090,4,,20000,
2026-07-10 18:00,-25.4,983.9,240,8,,20000,
2026-07-11 00:00,-23.7,984.6,220,9,,20000,
2026-07-11 06:10,-23.6,985.0,150,7,,20000,
2026-07-11 12:40,-21.8,983.5,040,13,,20000,
2026-07-11 18:00,-19.2,982.5,080,26,34,600,
2026-07-12 00:00,-18.0,978.2,060,33,43,600,
2026-07-12 06:00,-16.3,974.0,080,46,60,80,
2026-07-12 09:30,-13.2,971.1,110,51,66,20,
2026-07-12 12:00,-11.6,967.7,060,57,74,20,
2026-07-12 13:15,-12.0,966.7,090,53,69,20,
2026-07-12 15:00,-6.8,965.4,080,56,73,20,
2026-07-12 17:45,-8.1,963.5,070,65,84,20,
2026-07-12 20:00,-8.0,962.2,100,65,84,20,
2026-07-12 23:00,-8.3,960.5,090,66,86,20,
2026-07-13 01:30,-9.6,959.8,100,63,82,20,
2026-07-13 03:00,-8.7,960.5,090,68,88,20,confined indoors after this
2026-07-14 18:20,-21.6,991.2,130,13,,20000,
2026-07-15 00:00,-23.5,992.3,VRB,2,,20000,
2026-07-15 06:25,-23.3,993.4,210,5,,20000,
2026-07-15 12:00,-23.3,994.2,210,9,,20000,
2026-07-15 18:00,-24.1,994.1,190,6,,20000,
2026-07-16 00:00,-28.3,993.9,CALM,0,,20000,
2026-07-16 06:40,-29.3,993.7,170,7,,20000,
2026-07-16 12:00,-26.7,993.5,CALM,0,,20000,
2026-07-16 18:10,-29.0,993.7,CALM,0,,20000,
2026-07-17 00:00,-28.1,993.0,VRB,2,,20000,
2026-07-17 06:40,-27.6,993.6,200,6,,20000,
2026-07-17 12:00,-28.6,992.2,CALM,0,,20000,
2026-07-17 18:00,-29.9,991.6,220,4,,20000,
2026-07-18 00:00,-31.5,992.1,100,13,,20000,
2026-07-18 06:10,-31.1,990.9,240,9,,20000,
2026-07-18 12:00,-31.4,990.2,080,18,,20000,
2026-07-18 18:00,-30.4,989.6,100,14,,20000,
2026-07-19 00:00,-29.8,988.4,080,18,,20000,
2026-07-19 06:00,-32.3,988.2,090,14,,20000,
2026-07-19 12:00,-30.9,988.6,160,19,,20000,
2026-07-19 18:10,-30.1,987.1,100,19,,20000,
2026-07-20 00:25,-28.7,986.0,130,15,,20000,
2026-07-20 06:00,-28.1,985.6,120,19,,20000,
2026-07-20 12:00,-28.4,985.4,100,16,,20000,
2026-07-20 18:00,-27.4,985.0,150,12,,20000,
2026-07-21 00:00,-26.5,984.5,090,14,,20000,
2026-07-21 06:10,-24.2,983.7,190,9,,20000,
2026-07-21 12:25,-28.6,983.4,130,13,,20000,
2026-07-21 18:40,-26.3,983.1,170,8,,20000,
2026-07-22 00:25,-23.0,982.5,150,7,,20000,
2026-07-22 06:00,-24.4,981.9,210,3,,20000,
2026-07-22 12:40,-22.6,-999,VRB,2,,20000,
2026-07-22 18:00,-22.1,-999,140,5,,20000,
2026-07-23 00:40,-22.0,-999,VRB,2,,20000,
2026-07-23 06:00,-20.3,-999,CALM,0,,20000,
2026-07-23 12:25,-21.4,-999,180,3,,20000,
2026-07-23 18:00,-20.6,-999,210,4,,20000,
2026-07-24 00:40,-20.9,-999,180,4,,20000,
2026-07-24 06:00,-22.2,-999,250,3,,20000,
2026-07-24 12:00,-18.4,-999,180,7,,20000,
2026-07-24 18:25,-19.7,-999,170,4,,20000,
2026-07-25 00:40,-22.1,-999,110,15,,20000,
2026-07-25 06:10,-20.8,-999,030,11,,20000,
2026-07-25 12:00,-21.7,-999,200,7,,20000,
2026-07-25 18:00,-22.5,984.9,160,9,,20000,
2026-07-26 00:40,-23.7,986.5,020,11,,20000,
2026-07-26 06:40,-25.7,987.5,090,17,,20000,
2026-07-26 12:40,-26.4,987.7,130,17,,20000,
2026-07-26 18:00,-23.4,988.9,080,18,,20000,
2026-07-27 00:25,-29.2,989.2,070,18,,20000,
2026-07-27 06:00,-27.5,989.3,060,14,,20000,
2026-07-27 12:40,-28.0,990.1,070,17,,20000,
2026-07-27 18:40,-27.1,991.1,130,14,,20000,
2026-07-28 00:00,-30.1,990.8,120,14,,20000,
2026-07-28 06:00,-33.4,992.1,100,11,,20000,
2026-07-28 12:40,-32.4,992.5,240,7,,20000,
2026-07-28 18:40,-30.2,991.2,190,4,,20000,
2026-07-29 00:00,-33.2,993.4,190,8,,20000,
2026-07-29 06:10,-31.1,993.8,190,5,,20000,
2026-07-29 12:00,-31.6,993.6,CALM,0,,20000,
2026-07-29 18:00,-29.3,994.6,CALM,0,,20000,
2026-07-30 00:40,-29.5,993.6,VRB,1,,20000,
2026-07-30 06:00,-31.8,994.0,VRB,1,,20000,
2026-07-30 12:00,-30.6,994.3,VRB,2,,20000,
2026-07-30 18:10,-29.4,992.9,250,7,,20000,
2026-07-31 00:40,-28.9,993.8,CALM,0,,20000,
2026-07-31 06:00,-25.6,993.9,130,5,,20000,
2026-07-31 12:40,-27.7,993.2,160,5,,20000,
2026-07-31 18:00,-24.8,993.8,210,6,,20000,
