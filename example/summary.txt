Petrel Point: climate summary for July 2026
124 observations

MONTHLY MEANS
                       Mean  Normal  Departure  Days missing  In a row
Temperature (C)       -25.9   -23.4       -2.5             2         2
Daily maximum (C)     -24.4   -21.0       -3.4             2         2
Daily minimum (C)     -27.4   -26.1       -1.3             2         2
Pressure (hPa)     withheld   986.2          -             6         4  too many days are missing
Wind speed (kt)         9.8    13.5       -3.7             2         2
A mean allows 5 missing days, and 3 in a row.

EXTREMES
                         Value  First read        Days missing
Highest temperature (C)   -6.8  2026-07-12 15:00             2
Lowest temperature (C)   -33.4  2026-07-28 06:00             2
Highest pressure (hPa)   994.6  2026-07-01 12:10             6
Lowest pressure (hPa)    959.8  2026-07-13 01:30             6
Highest wind (kt)         68.0  2026-07-13 03:00             2
Highest gust (kt)         88.0  2026-07-13 03:00             2
Where days are missing, a greater extreme may have gone unseen.

RECORDS FOR JULY
Highest temperature (C)   -6.8  the record is -3.9 in 2004
Lowest temperature (C)   -33.4  TIE: equals -33.4 in 2011
Highest pressure (hPa)   994.6  the record is 1021.4 in 2007
Lowest pressure (hPa)    959.8  the record is 948.0 in 1999
Highest wind (kt)         68.0  the record is 74.0 in 2015
Highest gust (kt)         88.0  the record is 96.0 in 2015
Warmest month (C)        -25.9  the record is -16.8 in 2007
Coldest month (C)        -25.9  NEW RECORD: beats -24.1 in 2011

WIND BY SECTOR
From      <11 kt  11-<22 kt  22-<34 kt  34+ kt  Total  % of time
N              0          0          0       0      0        0.0
NNE            0          2          1       0      3        2.7
NE             0          2          0       0      2        1.8
ENE            1          4          1       2      8        5.7
E              1         15          1       7     24       17.1
ESE            3          6          0       1     10        8.3
SE             3          5          0       0      8        6.2
SSE            6          2          0       0      8        7.3
S             12          0          0       0     12       10.8
SSW            9          0          0       0      9        8.1
SW             6          0          0       0      6        5.4
WSW            7          0          0       0      7        6.3
W              0          0          0       0      0        0.0
WNW            0          0          0       0      0        0.0
NW             0          0          0       0      0        0.0
NNW            0          0          0       0      0        0.0
calm                                               11        9.7
variable      13          0          0       0     13       10.7
missing                                             3
Counts are of observations. The share of time is taken over the days with complete winds.
Vector mean wind: 6.3 kt from 108
Prevailing wind: E, 17.1% of the time

BLIZZARDS
At least 2 days. The readings leave 1 other day unknown.

DAILY VALUES
Day  Mean C  Min C  Max C    hPa  Wind kt           Vector mean  Prevailing  Blizzard
  1   -21.2  -22.0  -20.0  994.1      6.7       4.2 kt from 186          SW        no
  2   -20.6  -22.6  -18.9  993.4      1.5  0.8 kt, no direction         WSW        no
  3   -21.6  -22.8  -20.0  991.7      2.5       1.0 kt from 190           S        no
  4   -22.6  -23.6  -22.0  988.9      7.8       4.3 kt from 135           S        no
  5   -26.0  -26.9  -24.1  986.7     17.5      16.4 kt from 094         ESE        no
  6   -29.7  -30.9  -28.1  984.7     15.9      11.3 kt from 086           E        no
  7   -29.8  -30.7  -28.9  982.8     11.2       3.6 kt from 102           E        no
  8   -31.2  -32.0  -30.0  982.2      7.3       4.6 kt from 126           E        no
  9   -30.4  -32.7  -28.7  982.4      4.3       3.7 kt from 209         SSW        no
 10   -26.9  -29.1  -25.4  983.7      4.0       1.8 kt from 183          SE        no
 11   -22.1  -23.7  -19.2  983.9     13.5       7.6 kt from 089         SSE        no
 12   -12.2  -18.0   -6.8  969.0     52.7      50.7 kt from 083           E       yes
 13       -      -      -      -        -                     -           -       yes
 14       -      -      -      -        -                     -           -   unknown
 15   -23.6  -24.1  -23.3  993.5      5.4                     -           -        no
 16   -28.3  -29.3  -26.7  993.7      1.8       1.8 kt from 170           S        no
 17   -28.5  -29.9  -27.6  992.6      3.0       2.5 kt from 208         SSW        no
 18   -31.1  -31.5  -30.4  990.7     13.5       9.2 kt from 100           E        no
 19   -30.8  -32.3  -29.8  988.1     17.5      14.9 kt from 108           E        no
 20   -28.1  -28.7  -27.4  985.5     15.4      14.7 kt from 123         SSE        no
 21   -26.4  -28.6  -24.2  983.7     11.0       8.7 kt from 137           S        no
 22   -23.0  -24.4  -22.1      -      4.2       3.4 kt from 158         SSW        no
 23   -21.1  -22.0  -20.3      -      2.3       1.7 kt from 197         SSW        no
 24   -20.2  -22.2  -18.4      -      4.5       4.1 kt from 187           S        no
 25   -21.8  -22.5  -20.8      -     10.5       5.9 kt from 120         SSE        no
 26   -24.8  -26.4  -23.4  987.6     15.7      12.8 kt from 086           E        no
 27   -27.9  -29.2  -27.1  989.9     15.7      14.2 kt from 080         ENE        no
 28   -31.6  -33.4  -30.1  991.7      9.0       5.6 kt from 135           E        no
 29   -31.3  -33.2  -29.3  993.8      3.3       3.3 kt from 190           S        no
 30   -30.3  -31.8  -29.4  993.7      2.8       1.8 kt from 250         WSW        no
 31   -26.8  -28.9  -24.8  993.7      4.0       3.3 kt from 169          SE        no
A dash marks a value that too few readings, or too long a gap, would make unreliable.

OUTAGES
vane       from 2026-07-15 03:00 to 2026-07-15 20:00
barometer  from 2026-07-22 09:00 to 2026-07-25 14:00
