# Reviews
Both reviews below are closed. The two bugs are fixed, as are the first review's question 1 and the second's questions 1 and 5. For the other questions, the owner has decided that the behavior stays, and README.md says how to set the slack.

## 2027-01-07, at 844e357
Two small bugs, and no figure that departs from README.md's rules. Every case below is July 2026 with example/station.json, and example/records.csv where a record is named.

**Tried**
- 4,000 random months against a model written for this review, with outages, periods, records, ties, and shuffled and repeated rows. The printed daily values, means, extremes, records, wind table, vector means, prevailing winds and outages all agreed.
- Files with a byte-order mark, CR LF or CR alone, doubled, cut short, empty, piped and reached through a link. Odd numbers, stray quotes, remarks that look like rows, and a repeated rule in the station's file.
- The months 0000-01 and 9999-12, a period of 10,000 years, a 12 MB remark, and ten years of one-minute readings, which took 2 s.

### Bugs
**1. A month of gales is said to have had "only calm or variable winds".**
- Input: hourly rows all month, with the wind `CALM,0` at 00:00, 06:00, 12:00 and 18:00, and `90,40` at the other twenty hours. The one outage is `vane,2026-07-01 00:00,`. Leaving those twenty directions empty, with no outage, does the same.
- Right: the summary mustn't say that the winds were all calm or variable. 620 of the 744 were read at 40 kt and lack only a direction. SPEC.md keeps missing winds apart from calm and variable ones, and README.md gives `none` when those are "all that there was".
- It printed `Prevailing wind: none, as the days with complete winds had only calm or variable winds`, in a summary whose mean wind is 33.3 kt. A whole month like this is unlikely, but see the first question below for a single day.

**2. A remark with a span of hours, such as 0900-1200, can get a good file refused.**
- Input: this outages file.

      instrument,from,to,note
      vane,2026-07-15 03:00,2026-07-15 20:00,"Iced, stuck, freed by hand
      0900-1200 still stiff, so left out"

- Right: a summary that lists the outage. The file is valid CSV, and NOTES.md allows a quoted cell of several lines unless it has a date as well as a row's commas. This one has no date.
- It exited with 1 and `line 2: a quote that's left open takes in the next row`, though no quote is open. `0600-0900` and `1000-1100` are refused too, while `0900-1300` and `09:00-12:00` are accepted. A remark in the observations, with seven commas, does the same.

### For the owner to decide
These follow README.md or NOTES.md, but could put a wrong figure on your form.
1. **Should calms alone make a day's winds complete while the vane is out?** Take three-hourly readings that alternate between a calm and 15 kt, with the vane out all day. The day shows a mean wind of 7.5 kt, but `0.0 kt, no direction` and `none` where you might expect dashes, and all 24 hours go into the month's share as calm. In bug 1's month, calm has 100.0% of the time.
2. **Should a day's last wind stand for that same day's early hours?** With winds from W at 07:00, E at 08:00 and 09:00, S at 16:00 and N at 23:00, N prevails. It gets the time from 19:30 to midnight, and also from 00:00 to 03:00 that morning.
3. **Should a day with a long gap be called free of blizzard?** Fair readings at 01:00, 09:00, 13:00 and 19:00 give `no`, even if a storm kept you in between the first two.
4. **Should fog count as a blizzard?** A day of 40 kt and 50 m gives `yes`, whatever cut the visibility.
5. **Should -99.9 be refused?** One such temperature gives `NEW RECORD: beats -33.4 in 2011`, and turns its day's mean from -20.0 to -40.0.
6. **Should a colder reading in the log stop a new record?** With -40 in the log for July 2025, but not in the records file, -34 is a `NEW RECORD`.
7. **Should a month mention a period that went to its neighbor?** A minimum of -40 from 06-30 09:00 to 07-01 09:00 is June's. July gives a lowest of -30.0 and no word of it, though the low may well have come on July 1.
8. **Should thermometers that disagree get a warning in the summary?** Two rows for one day, with a maximum of -25 and a minimum of -5, print just that.
9. **Should a wind stand as the gust in a month with none logged?** A 100 kt wind then gives `no readings` for the gust, though the gust record is 96.
10. **Should a last line with no line break be pointed out?** A max-min file cut short inside a final `max_c` of -18.5 gives a maximum of -1.0. An outage cut short before its `to` is listed as still out.

## 2027-01-07, second review, at aa46d5e
No new bug. The two above are still there, as the code hasn't changed. Cases are July 2026 with example/station.json and example/records.csv, as above.

**Tried**
- What the first review's model left out: blizzard days, normals and departures. 3,000 random months agreed with a new model on those, and on the daily values, means, missing days and days covered. Each had its own station rules, outages and periods, and readings on the blizzard's limits and around midnight. They included leap Februaries, and years from 1900 to 2100.
- The station's file with rules at zero and at their largest, nulls, extra decimals, wrong types and control characters. Odd spellings of times, directions, visibilities and temperatures. Each was read rightly or refused, and none caused a panic.
- Malformed months, files given to the wrong option, a folder, a file name that isn't UTF-8, a pipe that stalls for 40 s, and standard output closed.
- A shuffled year of one-minute readings with 200 other columns (440 MB), which took 3 s, and one row repeated a million times, which took under 1 s.
- Adding a month's new record to the records file, and then running the next year.

### For the owner to decide
These too follow README.md or NOTES.md, but could put a wrong figure on your form. The first two matter most.
1. **Which date goes in the records file when a month's extreme was read in the next month?** A minimum of -40 from 07-31 09:00 to 08-01 09:00 is July's new record, and is shown as first read on `2026-08-01 09:00`. Add it with that date, and it becomes an August record. In July 2027, -35 is then `NEW RECORD: beats -33.4 in 2011`, and August 2027 says `the record is -40.0 in 2026`. For now, write the summary's month, `2026-07`, as the date.
2. **Should reading the thermometers a minute late drop them from the daily values?** Take six-hourly readings of -20, and periods with -15 and -25 every day. Read at 09:00, they give a mean daily maximum of -15.0 and minimum of -25.0. Read at 09:01, they miss the slack of 540, and both means are -20.0, with no day missing. Only the count of days covered, 0, shows it. For now, set the slack to allow for your latest reading.
3. **Should one cold night set records in two months?** Take the period in question 1, an ordinary reading of -40 at 08-01 06:00, and a past August record of -36. Both July and August say `NEW RECORD` for -40.0, though the log puts that low in August.
4. **Should a long gap across midnight leave a day incomplete?** Read on the 10th at 00:00, 06:00, 12:00 and 16:00, and on the 11th at 07:00, 12:00, 18:00 and 23:00. That leaves 15 hours unread, where `max_gap_minutes` is 480, yet both days have all their values and `no` for blizzard.
5. **Should calms alone give a day a mean wind speed?** Take three-hourly rows that alternate between `CALM` and a direction of 90, with every speed empty and no outage listed. The day's wind is 0.0 kt, and goes into the monthly mean. This is like the first review's first question, but for the speed.
6. **Should a record dated in the future be refused?** A `lowest_temperature` of -41 on `2058-07-03`, a slip for 1958, is passed over without a word, and -35 is a `NEW RECORD`.
7. **Should a blizzard that's last seen at 00:00 count for the new day?** Blizzard readings at 23:00 and 00:00, with a fair one at 00:01, give `2 days.`
