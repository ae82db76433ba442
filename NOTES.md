# Notes

## Rules that must always hold
1. I never get a monthly mean when too many days, or too many in a row, are missing, nor a departure or a record made from one. Otherwise I always get it.
2. A day with too few readings, or too long a gap, has no value, except for a maximum or a minimum whose thermometer covers the day. A mean never lies outside the values that it came from.
3. Nothing that an instrument showed while it was out gets into my summary, nor anything that a maximum or minimum thermometer showed for a period in which it was out. Every outage that voids a reading of one of the month's own periods is listed.
4. Calm, variable and missing winds are counted separately and never as north, and each observation is counted once.
5. A new record has beaten every earlier one in my records file. An extreme that only equals the record is a tie.
6. A day is called a blizzard day only if my readings show that the station's definition was met, and never on doubt alone. It's never called free of one if I couldn't observe it, or if bad weather that I read, on whatever day, may have lasted long enough and reached into it.
7. An extreme that's given for a day or a month is one that I really read, and no reading that counts toward that day or month lies beyond it. The month's winds and gusts all count toward its highest gust, and the summary tells me when that's a wind.
8. A maximum or minimum counts only toward the day and the month that its period belongs to, so never toward two.
9. No sector had the wind for longer than the one that's given as prevailing, for a day or for the month.
10. Half-read winds never pass for calm. The prevailing wind is never `none` if a day that it comes from had one, and a day's mean speed never rests on calms alone if that day had a direction without a speed.

## Other rules
### Reading the files
- A mistake anywhere in a file, even in another month's row, stops the run, and nothing is printed. The cells of an instrument that's out aren't read, so they may hold anything, as long as the file is still CSV in UTF-8.
- A quoted cell may run over several lines. But if it has a date and as many commas as a row, it's taken for rows that stray quotes have joined, as ditto marks do, and is refused. A span of hours, such as 0900-1200, isn't a date.
- Observations for the same time count once if their readings agree, and are refused if they don't.
- A time may have a T for its space, but no seconds or zone.
- A wind direction of 0 or CALM is refused beside a speed that isn't calm.
- Two rows of the max-min file for the same period may give a thermometer each, or one may leave empty what the other gives. A reading that an outage voids overlaps nothing, and isn't compared with the other in its row.

### Winds
- A wind with no speed is missing, unless its direction says CALM. One with a speed but no direction counts toward the mean speed, but not the vector mean. The two means can so rest on different readings, and the vector can come out the faster.
- A month's vector mean is the mean of its days' vectors before they're rounded. One that's slower than the calm limit, once it's rounded, has no direction. A direction's half degree is rounded clockwise.
- The wind table's counts are given however many days are missing.

### Extremes, records and blizzards
- One reading can set a record, even in a month with gaps. The summary says how many days are missing, as a greater extreme may have gone unseen. For the highest gust, those are the wind speed's.
- A period that only touches a month, at its first or last midnight, isn't partly in it.
- With no earlier record in the file, a figure isn't called a new record. A tie names the earliest year of the record.
- A run of missing days is counted within the month, but a blizzard is followed into the months on either side.
- Blowing snow isn't read, so fog in a long gale counts as a blizzard.
