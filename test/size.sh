#!/bin/sh
# Runs the built program on a year of readings taken every minute, with an outage on every day.
set -eu

cat > station.json <<'END'
{
  "name": "Automatic Station",
  "complete_day": { "min_readings": 1000, "max_gap_minutes": 60 },
  "complete_month": { "max_missing_days": 0, "max_missing_in_a_row": 0 },
  "calm_below_kt": 1,
  "blizzard": { "min_wind_kt": 34, "max_visibility_m": 100, "min_minutes": 60, "max_gap_minutes": 5 }
}
END

# Each afternoon is a blizzard. The vane is out for the first ten minutes of each day.
awk 'BEGIN {
  split("31 28 31 30 31 30 31 31 30 31 30 31", days)
  print "time,temperature_c,pressure_hpa,wind_dir,wind_kt,gust_kt,visibility_m" > "log.csv"
  print "instrument,from,to" > "outages.csv"
  for (month = 12; month >= 1; month--) for (day = 1; day <= days[month]; day++) {
    date = sprintf("2026-%02d-%02d", month, day)
    printf "vane,%s 00:00,%s 00:09\n", date, date > "outages.csv"
    for (minute = 0; minute < 1440; minute++) {
      weather = minute < 720 ? "-30,990,90,10,,9000" : "-10,970,90,50,65,20"
      printf "%s %02d:%02d,%s\n", date, minute / 60, minute % 60, weather > "log.csv"
    }
  }
}'

"$PROGRAM" 2026-07 --station station.json --observations log.csv --outages outages.csv > out
for line in '44,640 observations' 'Temperature (C) -20.0 - - 0 0' 'missing 310' '31 days.' \
  'Prevailing wind: E, 100.0% of the time'; do
  tr -s ' ' < out | grep -qxF "$line" || { echo "expected '$line' in:"; cat out; exit 1; }
done
