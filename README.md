# Monthly Station Weather Summary

Condenses an observer's irregular weather readings into a month's climate summary: daily values, monthly means and their departures from normal, extremes, records, a table of wind by compass sector, the prevailing wind, and blizzard days. It withholds whatever the gaps make unreliable.

    stet build
    tmp/main 2026-07 --station example/station.json --observations example/observations.csv \
      --outages example/outages.csv --records example/records.csv

That prints [example/summary.txt](example/summary.txt), for an invented station. `--max-min`, `--outages` and `--records` are optional. Each option takes one file, and is refused if it's given twice. The exit code is 1 for a mistake in a file, 2 for a wrong option or a file that can't be read, and 3 if the summary couldn't be written. A month with gaps, even an empty one, still gets a summary.

To take in the maximum and minimum thermometers, add `--max-min`:

    tmp/main 2026-07 --station example/station.json --observations example/observations.csv \
      --outages example/outages.csv --records example/records.csv --max-min example/max-min.csv

The summary then has the high that fell while a storm kept the observer indoors, and a record low between two readings:

    Days covered by the maximum thermometer: 28, and by the minimum: 28.
    ...
    Highest temperature (C)   -6.1  2026-07-15 09:00             2
    Lowest temperature (C)   -34.2  2026-07-28 09:00             2
    ...
    The maximum thermometer gave the highest temperature, between 2026-07-12 09:00 and 2026-07-15 09:00.
    The minimum thermometer gave the lowest temperature, between 2026-07-27 09:00 and 2026-07-28 09:00.
    ...
    Lowest temperature (C)   -34.2  NEW RECORD: beats -33.4 in 2011

## The files
[example/](example) has one of each. Times are on the station's own clock, as `2026-07-01 06:00`, and a day runs from midnight to midnight. CSV rows may come in any order, and other columns are ignored.

**Observations** need all of these columns, and may cover many months. Only an empty cell is a missing reading. A logger's code for no data, such as -99.9, has to be emptied first, or it may be taken as real. Numbers have at most one decimal place.

| Column | Holds |
|-|-|
| `time` | when the readings were taken |
| `temperature_c` | -100 to 60 |
| `pressure_hpa` | 300 to 1100 |
| `wind_dir` | whole degrees from 1 to 360 (north), `VRB` for variable, or `CALM` or 0 for calm |
| `wind_kt`, `gust_kt` | 0 to 250. A gust can't be below the wind |
| `visibility_m` | whole meters |

**The max-min file** has the columns `from` (when the thermometers were reset), `to` (when they were read), `max_c` and `min_c`. Each row is a period, and its times, temperatures and empty cells are as in the observations. `to` has to be after `from`, and `min_c` can't be above `max_c`. Two periods with readings of the same thermometer may touch but not overlap, and a repeat that agrees counts once.

**Outages** have the columns `instrument`, `from` and `to`. The instruments are `thermometer`, `barometer`, `anemometer`, `vane`, `visibility`, `max_thermometer` and `min_thermometer`. Both ends are included, and an empty `to` means that it's still out. An outage of the maximum or minimum thermometer that touches a period, even at an end, voids that thermometer's reading for it. A `thermometer` outage doesn't. The summary lists an outage if any minute of it is in the month. It also lists one of the maximum or minimum thermometer that touches a period that belongs to the month, even at an end, and whatever that row's temperatures are, even empty.

**Records** have the columns `record`, `value` and `date` (a day or a month). They're for `highest_temperature`, `lowest_temperature`, `highest_pressure`, `lowest_pressure`, `highest_wind`, `highest_gust`, `warmest_month` and `coldest_month`. A month is compared with the best of the same month in earlier years, so just add a row for each new record. A record's date decides its month, so where the summary says `As a record, its date is 2026-07.`, use that date, and not the one on which it was read. Only this file gives past records, and earlier years in the log don't. The program never changes the file.

**The station** is JSON, with its `name` and these rules:

| Rule | Means |
|-|-|
| `complete_day` | A day has a value for an element if it has `min_readings` of it, with no gap over `max_gap_minutes`. The stretches after its last reading and before its first count as one gap. |
| `complete_month` | A monthly mean is withheld if more than `max_missing_days` have no value, or more than `max_missing_in_a_row` in a row. |
| `calm_below_kt` | A slower wind is calm. |
| `blizzard` | A wind of at least `min_wind_kt`, a visibility of at most `max_visibility_m` and, if it's given, a temperature of at most `max_temperature_c`. Such readings have to span `min_minutes`, at most `max_gap_minutes` apart, with none between them that shows otherwise. |
| `max_min_slack_minutes` | Optional, from 0 (the default) to 720. How much of a period may lie outside its day or month, and how much of a covered day its periods may leave out. **Set it to allow for your latest reading of the thermometers.** With 540, a period from 09:01 to 09:01 belongs to no day, and is left out of the daily values. |
| `normals` | Optional means for each calendar `month`: `temperature_c`, `daily_maximum_c`, `daily_minimum_c`, `pressure_hpa` and `wind_kt`. |

## How the figures are formed
- A daily mean weights each reading by half the gap on each side of it. A monthly mean is the mean of the daily values as they're printed. Halves are rounded away from zero.
- A period of the maximum and minimum thermometers belongs to the day that holds most of it, the earlier if equal, provided that no more than the slack lies outside that day. Otherwise it belongs to no day. The same rule gives its month. So with a slack of 540, a period from 09:00 to 09:00 belongs to its first day, and one of three days can belong only to a month. **A period that crosses midnight may give its day a neighbor's extreme, which widens the daily range.**
- A day is covered if its own periods with a maximum span all of it, but for the slack at most. It has a maximum if it's covered, or its ordinary temperature readings are complete. That's the highest of those readings and its own periods' maxima, so a day may have a maximum and no mean. The monthly `Daily maximum` comes from these, and its missing days are also the highest temperature's.
- The highest temperature is the highest of the month's ordinary readings and its own periods' maxima. Among equals, an ordinary reading is shown first, then the earliest period. A period is shown with the time at which it was read, and a line under the extremes. If it was read after the month ended, even at 00:00, that line adds the date to file it by, as in `As a record, its date is 2026-07.` One that's partly in the month but belongs to no month isn't counted, and gets a line if its maximum is above the highest temperature, or there's none.
- Minima mirror maxima. Neither affects a mean temperature, a blizzard or the count of observations.
- A minimum never counts toward a maximum, or the other way around. **So thermometers that disagree can put a minimum above a maximum,** for a day or for the month. That's refused only where both are in one row of the max-min file.
- Winds are averaged twice: as speeds, and as vectors. Calm and variable winds pull the vector in no direction.
- A wind is half-read if it has a speed that isn't calm but no direction, or a direction (1 to 360, or `VRB`) but no speed. What an instrument showed while it was out counts as empty. The table counts a half-read wind as missing. A day's winds are complete if those that aren't missing meet `complete_day`. But if it has more half-read winds than winds from a sector, those from a sector have to meet `complete_day` by themselves.
- If a day has more directions without a speed than speeds that aren't calm, it has a mean speed only if those speeds meet `complete_day` by themselves. Otherwise it's a missing day, like any other.
- The log can't say what was lost, so **a day that passes those two rules can still overstate its calms.** A lost reading's time goes to the readings on either side, and they may be calms. Take eight three-hourly rows, of which four are calm, two have 16 kt from the east and two have only a direction. That day counts as calm for 75% of the time, with a mean speed of 4.0 kt.
- The prevailing wind is the one of the 16 sectors that the wind blew from for the longest time, whatever its speed. Time is reckoned as for the wind table's share, by half the gap on each side of a wind, and is compared before it's rounded. Among equals, it's the first in the table. A day whose winds aren't complete has a dash. The month's comes from all the time in the days with complete winds, and is withheld when the share of time is. Calm and variable winds never prevail, so a sector can do so with a small share, and if they're all that there was, the summary says `none`.
- The highest gust is the highest that was logged, unless the month's highest wind is above every logged gust. That wind then stands as the highest gust, with the time at which it was first read, and a line under the extremes says so. It's compared with the gust record like any other gust. The log can't say what the true gust was, so this is only the least that it can have been, and a record that it ties or falls short of may really have been beaten. A month with no logged gust has no highest gust, since the station may not measure gusts.
- A day is a blizzard day (`yes`) if a blizzard touches it. It's `no` if the readings that rule one out make a complete day, and none of its minutes is in doubt. Otherwise it's `unknown`.
- Doubt comes from bad weather: a reading whose wind or visibility meets the definition, and which doesn't rule a blizzard out. Take the last reading before it that rules one out, and the first after it, in whatever day or month they lie. Unless they're at most `min_minutes` apart, every minute strictly between them is in doubt. Where the log has no such reading on one side, the doubt has no end on that side. So a fair reading at 00:00 keeps an earlier storm out of its day, and one at 23:59 keeps a later storm out. A gap in which no bad weather was read is judged only by `complete_day`.

## What's proved, and what's tested
Proved of `summarize`, which works out all the figures, for every month, station and log, and any periods and past records. [src/summary_rules.stet](src/summary_rules.stet) spells out its claims.
- The summary has each day of the month. A day has a mean exactly when its readings meet `complete_day` and, for the speed, the rule for directions without a speed. The mean lies between those readings, and is weighted and rounded as above.
- A day has a maximum exactly when it's covered or its temperature readings are complete. That's the highest of its ordinary readings and its own periods' maxima. The same goes for its minimum.
- A period belongs to one day at most, and to one month at most, which is that day's if it has a day. No day's maximum is above the month's highest temperature, and no day's minimum is below the lowest.
- A monthly mean is withheld exactly when no day has a value, or too many days, or too many in a row, are missing. Otherwise it's the rounded mean of the daily values, and lies between them. Its counts of missing days are right, and its normal is the one that the station gives.
- A day has a vector mean, and a prevailing wind or `none`, exactly when its winds are complete, by `complete_day` and the rule for half-read winds. The month's vector mean, prevailing wind and shares of time are withheld by the same rule as a monthly mean.
- No sector had the wind for longer than the prevailing one, and none before it in the table had it for as long. That holds for a day, and for the month's days with complete winds. The wind really blew from that sector, and it's `none` exactly when every wind that counts was calm or variable.
- The prevailing wind is never `none`, for a day or for the month, if a day that it comes from had a half-read wind.
- A day that had a direction without a speed has no mean speed if all the speeds that were read are calm.
- The wind table's totals count each of the month's observations once, in its own sector or as calm, variable or missing. North has just the winds from 349 to 11 degrees that aren't calm.
- An extreme was really read, and none of the month's readings of that kind goes beyond it. It's left out only if there are none. For temperatures, the month's own periods count as readings, but a period is named only if no ordinary reading equals it.
- A period is pointed out as not counted exactly when it's partly in the month, belongs to no month, and goes beyond the month's extreme or there's none.
- The highest wind stands as the highest gust exactly when gusts were logged and it's above them all. So a highest gust that's given, or compared with the record, is never below any of the month's winds or gusts.
- Each extreme and the mean temperature are compared with the best record of their kind that the records file has for that month in earlier years. A new record beats every one of those, and a figure that equals the best is a tie. A withheld mean can't be the warmest or coldest month.
- A day's `yes`, `no` or `unknown` is exactly what the blizzard rules above give. It's `yes` exactly when the readings show a blizzard that touches it, and never `no` while bad weather that was read leaves any of its minutes in doubt.
- The outages that are listed are exactly those that the rule above gives, in their file's order. So every outage that voids a reading of one of the month's own periods is listed.

These are proved of the readings, and can't speak for the time between them:
- A half-read wind's time goes to the winds on either side, so a day that passes the rules for them can still overstate its calms. A row with neither a direction nor a speed isn't half-read, even if both instruments were out. So **a day can show `none` and 0.0 kt though a wind blew unread,** in a gap that `complete_day` allows.
- The gap after a day's last reading and before its first is shared between those two, so an evening reading can stand for part of that morning.
- **A day can be `no` though a blizzard passed unread,** in a gap that `complete_day` allows.

Proved of the code around it:
- The log that's summarized is in order of time, and holds no reading from an instrument that was out. What such an instrument showed can't change the other readings in its row either.
- A row that's accepted gives the temperature, pressure, direction, speed, gust and visibility that are written in it, unless the instrument was out. An empty cell is a missing reading, except that an empty speed beside `CALM` may be 0.
- Each thermometer's periods that are summarized are in order and don't overlap, and no outage of that thermometer touches any of them. A max-min row that's accepted gives the times, the maximum and the minimum that are written in it, unless that thermometer was out.
- A departure is the mean less its normal, and a withheld mean has none.

Apart from that, the proofs begin at the values that were read. They end before the figures are printed, and are about runs that finish. These are only tested:
- Reading the files: that a good row is accepted and kept, even a max-min row with no temperatures, that each cell comes from the right column, and that times, outages, records and the station's rules are read rightly.
- That the month, and all that was read, reach `summarize`.
- The speed and direction of a vector mean, with their rounding, the speed bands and the shares of time, including the one beside the prevailing wind.
- Which reason is given for a withheld figure, and that the first of equal extremes is shown.
- The printed text, including which figure stands under which title, the line that says a wind stands as the gust, and the lines about the maximum and minimum thermometers, with the date for a record.

Random months are also read from CSV and compared with a slow model, for the daily values, means, extremes, records, wind table, vector means, prevailing winds, blizzard days, outages and the lines about the maximum and minimum thermometers. They're of any length, with readings at any minute, and many around midnight. Most have periods, many of which just meet the slack or just miss it. Some have many calms and half-read winds. The model leaves out normals and the word `CALM`, which have plain tests. Each of those months' extremes is also copied into a records file, by its printed date, to see that it stays in its month. Drawn winds and gusts, with many ties, check the printed highest gust. Other tests draw extra columns, and remarks with stray quotes, to see that no row is lost, and spans of hours, to see that none is taken for a date. A script times the program on long files of every kind.

Checked at run time: the range of each number that's read, that a period ends after it begins, and that a day's readings are in order when they're averaged.
