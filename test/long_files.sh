#!/bin/sh
# Runs the built program on files that have a row for every minute of a year. Each run takes about a
# second, and would take minutes if the work grew with the product of two files' lengths.
set -eu

# Writes a station whose blizzards have to last that many minutes.
write_station() {
  cat > station.json <<END
{
  "name": "Automatic Station",
  "complete_day": { "min_readings": 1000, "max_gap_minutes": 60 },
  "complete_month": { "max_missing_days": 0, "max_missing_in_a_row": 0 },
  "calm_below_kt": 1,
  "max_min_slack_minutes": 1,
  "blizzard": { "min_wind_kt": 34, "max_visibility_m": 100, "min_minutes": $1, "max_gap_minutes": 5 }
}
END
}

# Prints a header, and then runs an awk statement for each minute of 2026, with `time` set.
each_minute() {
  echo "$1"
  awk 'BEGIN {
    split("31 28 31 30 31 30 31 31 30 31 30 31", days)
    for (month = 12; month >= 1; month--) for (day = 1; day <= days[month]; day++) {
      for (minute = 0; minute < 1440; minute++) {
        time = sprintf("2026-%02d-%02d %02d:%02d", month, day, minute / 60, minute % 60)
        '"$2"'
      }
    }
  }'
}

# Writes a log that has a blizzard whenever an awk condition holds, and is otherwise fair.
write_log() {
  each_minute time,temperature_c,pressure_hpa,wind_dir,wind_kt,gust_kt,visibility_m \
    'print time ('"$1"' ? ",-10,970,90,50,65,20" : ",-30,990,90,10,,9000")' > log.csv
}

# Summarizes July. The arguments are further options.
summarize() {
  timeout 30 "$PROGRAM" 2026-07 --station station.json --observations log.csv "$@" > out \
    || { echo "the run with $* failed, or took over 30 s"; exit 1; }
}

# Expects a line, with single spaces, in the last summary.
expect() {
  tr -s ' ' < out | grep -qxF "$1" || { echo "expected '$1' in:"; head -100 out; exit 1; }
}

# Each afternoon is a blizzard. The vane is out for the first ten minutes of each day.
write_station 60
write_log 'minute >= 720'
each_minute instrument,from,to \
  'if (minute == 0) first = time; if (minute == 9) print "vane," first "," time' > outages.csv
summarize --outages outages.csv
expect '44,640 observations'
expect 'Temperature (C) -20.0 - - 0 0'
expect 'missing 310'
expect '31 days.'
expect 'Prevailing wind: E, 100.0% of the time'

# From here on, there's a short blizzard every four minutes, and the other files are long too.
write_station 1
write_log 'minute % 4 >= 2'
summarize
expect '31 days.'

each_minute record,value,date \
  'printf "highest_gust,%d,%d-%02d\n", minute % 66, 1000 + minute, month' > records.csv
summarize --records records.csv
expect 'Highest gust (kt) 65.0 TIE: equals 65.0 in 1065'

# An iced vane drops out for one minute in five.
each_minute instrument,from,to 'if (minute % 5 == 0) print "vane," time "," time' > outages.csv
summarize --outages outages.csv
expect 'missing 8928'

# Outages of every instrument overlap, and some never end.
each_minute instrument,from,to 'if (month > 7) {
  split("thermometer barometer anemometer vane visibility", instruments)
  print instruments[minute % 5 + 1] "," time "," (minute % 2 ? "2026-12-31 23:59" : "")
}' > outages.csv
summarize --outages outages.csv
expect 'missing 0'

# The maximum and minimum thermometers are read every minute, and one of them keeps dropping out.
each_minute from,to,max_c,min_c \
  'if (minute > 0) print last "," time ",-5,-35"; last = time' > max-min.csv
each_minute instrument,from,to \
  'if (minute % 5 == 0) print "min_thermometer," time "," time' > outages.csv
summarize --max-min max-min.csv --outages outages.csv
expect 'Days covered by the maximum thermometer: 31, and by the minimum: 0.'

# The last of July's periods touches the first of the many outages that come after the month.
echo '2026-07-31 23:59,2026-08-01 00:00,-5,-35' >> max-min.csv
each_minute instrument,from,to \
  'if (month > 7) print "max_thermometer," time "," time' > outages.csv
summarize --max-min max-min.csv --outages outages.csv
expect 'max_thermometer from 2026-08-01 00:00 to 2026-08-01 00:00'
[ "$(grep -c '^max_thermometer' out)" = 1 ]
