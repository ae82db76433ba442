# Notes

## Open questions
SPEC.md is a short brief. These are the guesses that would most change a summary.

- **How should irregular readings be averaged?** By time, so that a burst of readings in a storm doesn't outweigh the rest of the day. Evenly spaced readings give their ordinary mean.
- **Does an extreme count in a month with gaps?** Yes, since the reading was really taken, and it can set a record. The summary says how many days are missing, as a greater extreme may have gone unseen.
- **Which day does a blizzard that crosses midnight belong to?** To each day that it touches.
- **What can a station's definition of a blizzard say?** A wind speed, a visibility, a duration and perhaps a temperature. Blowing snow isn't read, so fog in a long gale would count.
- **Is a wind direction of 0 north?** No. As in weather codes, 0 is calm and north is 360, so 0 beside a real wind is refused.
- **Is a record for the calendar month, or for all time?** For the calendar month: a July is compared with earlier Julys.
- **Can a day be free of blizzard if one would fit in its gaps?** Yes, if `complete_day` allows the gap and no bad weather was read. By the example's rules, a day with the anemometer and the visibility both out for seven hours is `no`, though a blizzard needs only one. Calling it `unknown` would do the same to every day of six-hourly readings.
- **Should earlier years in the log count as records?** No, only the records file does. So -40 is a new record against the file's -33.4, even if the log has -50 for last July.
- **Is -99.9 a reading?** Yes, like anything in README.md's ranges. A logger's code for no data, such as -99.9 C, 999.9 hPa, 99 kt or 99999 m, is taken as real and can set a record. The station could list its codes instead.
- **Should a wind with no gust beside it count as a gust?** No. So the highest gust can be 20 kt, and leave a record of 96 standing, in a month whose highest wind is 100.

## Rules that must always hold
1. I never get a monthly mean when too many days, or too many in a row, are missing, nor a departure or a record made from one. Otherwise I always get it.
2. A day with too few readings, or too long a gap, has no value. A mean never lies outside the values that it came from.
3. Nothing that an instrument showed while it was out gets into my summary.
4. Calm, variable and missing winds are counted separately and never as north, and each observation is counted once.
5. A new record has beaten every earlier one in my records file. An extreme that only equals the record is a tie.
6. A day is called a blizzard day only if my readings show the station's definition was met, and a day that I couldn't observe is never called free of one.
7. A day is never called free of blizzard while bad weather that I read, on whatever day, may have lasted long enough and reached into it. Doubt alone never makes a blizzard day.

## Other rules
- A mistake anywhere in a file, even in another month's row, stops the run, and nothing is printed. The cells of an instrument that's out aren't read, so they may hold anything, as long as the file is still CSV in UTF-8.
- A quoted cell may run over several lines. But if it has a date and as many commas as a row, it's taken for rows that stray quotes have joined, as ditto marks do, and is refused.
- Rows for the same time count once if their readings agree, and are refused if they don't.
- A time may have a T for its space, but no seconds or zone.
- A wind with no speed is missing, unless its direction says CALM. One with a speed but no direction counts toward the mean speed, and is missing from the table's sectors and the vector mean. The two means can so rest on different readings, and the vector can come out the faster.
- A month's vector mean is the mean of its days' vectors before they're rounded.
- A vector mean that's slower than the calm limit, once it's rounded, has no direction. A direction's half degree is rounded clockwise.
- The vector mean and the wind table's share of time follow the rule for a monthly mean. The table's counts are always given.
- A day's minimum and maximum are its lowest and highest readings.
- The highest gust is the highest that was logged, and its missing days are those of the wind speed.
- A run of missing days is counted within the month, but a blizzard is followed into the months on either side.
- With no earlier record in the file, a figure isn't called a new record. A tie names the earliest year of the record.
- An outage is listed if any minute of it is in the month.
