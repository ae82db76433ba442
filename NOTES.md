# Notes

## Open questions
None.

## Rules that must always hold
1. I never get a monthly mean when too many days, or too many in a row, are missing, nor a departure or a record made from one. Otherwise I always get it.
2. A day with too few readings, or too long a gap, has no value, except for a maximum or a minimum whose thermometer covers the day. A mean never lies outside the values that it came from.
3. Nothing that an instrument showed while it was out gets into my summary, nor anything that a maximum or minimum thermometer showed for a period in which it was out.
4. Calm, variable and missing winds are counted separately and never as north, and each observation is counted once.
5. A new record has beaten every earlier one in my records file. An extreme that only equals the record is a tie.
6. A day is called a blizzard day only if my readings show the station's definition was met, and a day that I couldn't observe is never called free of one.
7. A day is never called free of blizzard while bad weather that I read, on whatever day, may have lasted long enough and reached into it. Doubt alone never makes a blizzard day.
8. A highest gust that's given is never below the month's highest wind, nor below any gust that I logged in the month.
9. The highest gust is always a gust or a wind that I really read in that month, and the summary tells me when it's a wind.
10. A maximum or minimum counts only toward the day and the month that its period belongs to, so never toward two.
11. No reading that counts toward a day or a month lies beyond the extreme given for it, and that extreme is one that I really read.
12. No sector had the wind for longer than the one that's given as prevailing, for a day or for the month.
13. The prevailing wind is never `none` if a day that it comes from had a half-read wind.
14. A day's mean speed never rests on calms alone if that day had a direction without a speed.
15. Every outage that voids a reading of one of the month's own periods is listed.

## Other rules
- A mistake anywhere in a file, even in another month's row, stops the run, and nothing is printed. The cells of an instrument that's out aren't read, so they may hold anything, as long as the file is still CSV in UTF-8.
- A quoted cell may run over several lines. But if it has a date and as many commas as a row, it's taken for rows that stray quotes have joined, as ditto marks do, and is refused. A span of hours, such as 0900-1200, isn't a date.
- Rows for the same time count once if their readings agree, and are refused if they don't.
- A time may have a T for its space, but no seconds or zone.
- A wind direction of 0 or CALM is refused beside a speed that isn't calm.
- A wind with no speed is missing, unless its direction says CALM. One with a speed but no direction counts toward the mean speed, and is missing from the table's sectors and the vector mean. The two means can so rest on different readings, and the vector can come out the faster.
- A month's vector mean is the mean of its days' vectors before they're rounded.
- A vector mean that's slower than the calm limit, once it's rounded, has no direction. A direction's half degree is rounded clockwise.
- The vector mean, the prevailing wind and the wind table's share of time follow the rule for a monthly mean. The table's counts are always given.
- The prevailing wind is the sector with the most time, before rounding, and the first in the table among equals. The month's comes from all the time in the days with complete winds. Calm and variable winds never prevail, even if they lasted longer than any sector's.
- A day with complete winds that were all calm or variable shows `none`, since a dash means that readings are lacking. The month's line is then `Prevailing wind: none, as the days with complete winds had only calm or variable winds`.
- A minimum never counts toward a maximum, or the other way around, and `min_c` is compared only with the `max_c` in its own row.
- Periods are compared one thermometer at a time. So two rows for the same period may give a thermometer each, or one may leave empty what the other gives. A reading that an outage voids overlaps nothing, and isn't compared with the other in its row.
- A day that's covered takes in its ordinary readings too, however few they are.
- A period that only touches a month, at its first or last midnight, isn't partly in it.
- An extreme counts even in a month with gaps, and one reading can set a record. The summary says how many days are missing, as a greater extreme may have gone unseen.
- The highest gust's missing days are those of the wind speed.
- A gust is compared only with past gusts, even if a past wind in the records file is above them.
- Blowing snow isn't read, so fog in a long gale counts as a blizzard.
- A run of missing days is counted within the month, but a blizzard is followed into the months on either side.
- With no earlier record in the file, a figure isn't called a new record. A tie names the earliest year of the record.
- Outages are listed in the order of their file.
