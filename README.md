# Monthly Station Weather Summary

This command turns a weather observer's irregular readings into a month's climate summary. The summary has daily values, monthly means and their departures from normal, extremes, records, a table of wind by compass sector, and blizzard days. It withholds any figure that gaps in the readings would make unreliable.

## Running it
Build the program, and then summarize July 2026 at an invented Antarctic station:

    stet build
    tmp/main 2026-07 --station example/station.json --observations example/observations.csv \
      --outages example/outages.csv --records example/records.csv

That prints [example/summary.txt](example/summary.txt), which begins like this:

    Petrel Point: climate summary for July 2026
    124 observations

    MONTHLY MEANS
                           Mean  Normal  Departure  Days missing  In a row
    Temperature (C)       -25.9   -23.4       -2.5             2         2

Add `--max-min example/max-min.csv` to take in the maximum and minimum thermometers. They catch a high that fell during a storm, and a record low between two readings:

    Days covered by the maximum thermometer: 28, and by the minimum: 28.
    ...
    Highest temperature (C)   -6.1  2026-07-15 09:00             2
    Lowest temperature (C)   -34.2  2026-07-28 09:00             2
    ...
    The maximum thermometer gave the highest temperature, between 2026-07-12 09:00 and 2026-07-15 09:00.
    The minimum thermometer gave the lowest temperature, between 2026-07-27 09:00 and 2026-07-28 09:00.
    ...
    Lowest temperature (C)   -34.2  NEW RECORD: beats -33.4 in 2011

Only `--station` and `--observations` are required, and no option may be given twice. Even an empty month gets a summary. The exit code is 1 for a mistake in a file, 2 for a wrong option or a file that can't be read, and 3 if the summary couldn't be written.

Below are [the files](#the-files), the rules for [outages](#outages), [means](#means), [extremes](#extremes), [temperatures](#temperatures), [winds](#winds), [blizzards](#blizzards) and [records](#records), and [what's proved](#whats-proved-and-whats-tested). [NOTES.md](NOTES.md) has the finer points.

## The files
[example/](example) has one of each. The station's file is JSON, and the others are CSV. Rows may come in any order, and other columns are ignored. Times are on the station's own clock, as in `2026-07-01 06:00`, and a day runs from midnight to midnight. Numbers have at most one decimal place.

- **Only an empty cell is a missing reading.** Empty a logger's code for no data, such as -99.9, or it may be taken as real.
- **Don't use `"` as a ditto mark.** Two of them swallow the rows between them. Such a file is refused, but a swallowed row isn't noticed if its date is also mistyped.

**The observations** may cover many months, and need all of these columns:

| Column | Holds |
|-|-|
| `time` | when the readings were taken |
| `temperature_c` | -100 to 60 |
| `pressure_hpa` | 300 to 1100 |
| `wind_dir` | whole degrees from 1 to 360 (north), `VRB` for variable, or `CALM` or 0 for calm |
| `wind_kt`, `gust_kt` | 0 to 250, with no gust below its wind |
| `visibility_m` | whole meters |

**The max-min file** has the columns `from`, `to`, `max_c` and `min_c`. Each row is a *period*, from when the thermometers were reset to the later time when they were read. Its temperatures have the same range as above, and `min_c` can't be above `max_c`. One thermometer's periods may touch but not overlap, and a repeat that agrees counts once.

**The outages** have the columns `instrument`, `from` and `to`. The instruments are `thermometer`, `barometer`, `anemometer`, `vane`, `visibility`, `max_thermometer` and `min_thermometer`. Both ends are included, and an empty `to` means that the instrument is still out.

**The records** have the columns `record`, `value` and `date` (a day or a month). They're for `highest_temperature`, `lowest_temperature`, `highest_pressure`, `lowest_pressure`, `highest_wind`, `highest_gust`, `warmest_month` and `coldest_month`.

**The station** has a `name` and these rules:

| Rule | Means |
|-|-|
| `complete_day` | A day's readings of one kind are *complete* if there are `min_readings` of them, with no gap over `max_gap_minutes`. The time after the last and before the first is one gap. |
| `complete_month` | A monthly mean is withheld if more than `max_missing_days` have no value, or more than `max_missing_in_a_row` in a row. |
| `calm_below_kt` | A slower wind is calm. |
| `blizzard` | A blizzard has a wind of at least `min_wind_kt`, a visibility of at most `max_visibility_m` and, if it's given, a temperature of at most `max_temperature_c`. Such readings have to span `min_minutes`, at most `max_gap_minutes` apart, with none between them that shows otherwise. |
| `max_min_slack_minutes` | The *slack* is how much of a period may lie outside its day or month, from 0 (the default) to 720. |
| `normals` | These are optional means for each calendar `month`: `temperature_c`, `daily_maximum_c`, `daily_minimum_c`, `pressure_hpa` and `wind_kt`. |

## The rules
### Outages
- Whatever an instrument showed while it was out counts as empty.
- An outage of the maximum or minimum thermometer voids its reading for any period that it touches, even at an end. A `thermometer` outage doesn't.
- The summary lists each outage that has a minute in the month, in the file's order. It also lists one of the maximum or minimum thermometer that touches a period that belongs to the month, even one with no temperatures.

### Means
- A day has a mean if its readings are complete. Each is weighted by half the gap on either side, so an evening reading can stand for part of that same morning.
- A monthly mean is the mean of the daily values as they're printed. It's withheld by `complete_month`, or if no day has a value.
- Halves are rounded away from zero.

### Extremes
An extreme comes from all of the month's readings, even those of an incomplete day. Among equals, the first is shown. The next two sections add to that for temperatures and gusts.

### Temperatures
These rules speak of maxima, and minima mirror them. The max-min file never affects a mean temperature, a blizzard or the count of observations.
- A period belongs to the day that holds most of it, or the earlier of two equals, provided that no more than the slack lies outside that day. Otherwise it belongs to no day. The same rule gives its month.
- A day is *covered* if its own periods with a maximum leave out no more of it than the slack.
- A day has a maximum if it's covered, or its ordinary readings are complete. That's the highest of those readings and its own periods' maxima, so a day may have a maximum and no mean. The monthly `Daily maximum` comes from these, and its missing days are also the highest temperature's.
- The highest temperature is the highest of the month's ordinary readings and its own periods' maxima. Among equals, an ordinary reading is shown first. A period that gives it is shown with the time when it was read, and gets a line under the extremes.
- A period that's partly in the month but belongs to no month isn't counted. It gets a line if its maximum is above the highest temperature, or there's none.

Watch out for these:
- **Set the slack to allow for your latest reading of the thermometers.** With 540, a period from 09:00 to 09:00 belongs to its first day, but one from 09:01 to 09:01 is left out of the daily values.
- **A period that crosses midnight may give its day a neighbor's extreme,** which widens the daily range.
- **Thermometers that disagree can put a minimum above a maximum,** since neither counts toward the other. That's refused only within one row of the max-min file.

### Winds
- The table counts each wind under one of 16 sectors, or as calm, variable or missing.
- A wind is *half-read* if it has a speed that isn't calm but no direction, or a direction (1 to 360, or `VRB`) but no speed. The table counts it as missing.
- A day's winds are complete if those that aren't missing meet `complete_day`. But if it has more half-read winds than winds from a sector, those from a sector have to meet it by themselves.
- Likewise, if a day has more directions without a speed than speeds that aren't calm, it has a mean speed only if those speeds meet `complete_day` by themselves.
- The vector mean, the shares of time and the prevailing wind come from all the time in the days with complete winds, with each wind weighted as for a mean. Other days have a dash, and the month's are withheld as a monthly mean is. Calm and variable winds pull the vector in no direction.
- The prevailing wind is the sector that had the wind for longest, whatever its speed, before any rounding. Among equals, it's the first in the table. Calm and variable winds never prevail, and if they're all that there was, the summary says `none`.
- If the month's highest wind is above every logged gust, it stands as the highest gust, and a line says so. It's compared with the gust record like any other gust. A month with no logged gust has no highest gust.

Watch out for these:
- **A day that passes the rules for half-read winds can still overstate its calms,** since a lost reading's time goes to its neighbors. Of eight three-hourly rows, say that four are calm, two have 16 kt and two have only a direction. That day can count as 75% calm, with a mean of 4.0 kt.
- **A day can show `none` and 0.0 kt though a wind blew unread,** in a gap that `complete_day` allows. A row with neither a direction nor a speed isn't half-read, even if both instruments were out.
- **A wind that stands as the gust is only the least that the gust can have been,** so a record that it ties or misses may really have been beaten.

### Blizzards
A reading is *fair* if it rules a blizzard out. It's *bad weather* if it isn't fair, and its wind or its visibility meets the station's definition.
- A day is `yes` if a blizzard touches it. It's `no` if its fair readings are complete, and none of its minutes is in doubt. Otherwise it's `unknown`.
- Bad weather puts in doubt every minute strictly between the fair readings on either side of it, in whatever day or month, unless those are at most `min_minutes` apart. With no fair reading on one side, the doubt has no end there. So a fair reading at 00:00 keeps an earlier storm out of its day, and one at 23:59 keeps a later storm out.

**A day can be `no` though a blizzard passed unread,** since a gap with no bad weather is judged only by `complete_day`.

### Records
Each extreme, and the mean temperature, is compared with the best record for the same month in earlier years. A figure that equals the record is a tie, and a withheld mean sets none. Past records come only from the records file, and not from earlier years in the log. The program never changes that file, so add a row for each new record.

**A record's date decides its month.** If a period was read after the month ended, even at 00:00, its line adds `As a record, its date is 2026-07.` File it under that date.

## What's proved, and what's tested
`stet prove --thorough` checks the proofs, and `stet test --thorough --scripts` runs the tests.

**The figures are proved** to follow the rules above, for any month, station and readings. The claims are on `summarize` in [src/summary.stet](src/summary.stet), and they cover:
- each day's means, maximum, minimum, prevailing wind and blizzard verdict
- each monthly mean, with its missing days and its normal, and the month's prevailing wind
- exactly when each of those, a vector mean or a share of time is withheld
- the wind table's totals, which count each observation once
- each extreme's value, where it came from, and how it and the mean temperature stand against the records
- which day and month a period belongs to, which periods are pointed out as not counted, and which outages are listed.

These are proved too:
- A mean lies between the values that it came from, and a departure is the mean less its normal.
- No day's maximum or minimum goes beyond the month's, and a highest gust is never below one of the month's winds.
- The prevailing wind is never `none` if a day that it comes from had a half-read wind.
- No reading that an outage voids gets into the figures. Otherwise an accepted row of the observations or the max-min file gives the readings that are written in it.

The proofs are about runs that finish, and about what was read. They can't speak for the time between readings, so the warnings above still apply.

**These are only tested:**
- The files are read rightly: good rows are accepted and kept, each cell comes from the right column, and times, outages, records and the station's rules mean what they say.
- The month, and all that was read, reach `summarize`.
- A vector mean's speed and direction, the speed bands and the shares of time are right.
- The right reason is given for a withheld figure, and the first of equal extremes is shown.
- The printed text is right, including which figure stands under which title, and the lines under the extremes.

The tests in [src/tests/](src/tests) run the whole command, with a file for each subject. [src/summary.tests](src/summary.tests) compares random months with [a slow model](src/model/model.tests) of the rules above, apart from normals and the word `CALM`. [test/long_files.sh](test/long_files.sh) runs the built program on a year of one-minute rows.

**These are checked at run time:** each number that's read is in its range, a period ends after it begins, and a day's readings are in order when they're averaged.
