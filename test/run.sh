#!/bin/sh
# Tests the output and exit codes of the built program, $PROGRAM. It runs in an empty folder.
set -eu

cat > station.json <<'END'
{
  "name": "Test Base",
  "complete_day": { "min_readings": 1, "max_gap_minutes": 1440 },
  "complete_month": { "max_missing_days": 30, "max_missing_in_a_row": 30 },
  "calm_below_kt": 1,
  "blizzard": { "min_wind_kt": 34, "max_visibility_m": 100, "min_minutes": 60, "max_gap_minutes": 60 }
}
END
printf 'time,temperature_c,pressure_hpa,wind_dir,wind_kt,gust_kt,visibility_m\n2026-07-01 00:00,-21,991,,,,\n' > log.csv
"$PROGRAM" 2026-07 --station station.json --observations log.csv > out
grep -q '^Temperature (C)  *-21.0' out

code=0
"$PROGRAM" 2026-07 --station station.json --observations log.csv > /dev/full 2> err || code=$?
[ "$code" = 3 ]
grep -q 'the summary is incomplete' err
