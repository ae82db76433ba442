#!/bin/sh
# Tests the output and exit codes of the built program, $PROGRAM. It runs in an empty folder.
set -eu

printf 'time,temperature_c,pressure_hpa\n2026-07-01 00:00,-21,991\n' > log.csv
"$PROGRAM" 2026-07 --observations log.csv | grep -q '1 observation'

code=0
"$PROGRAM" 2026-07 --observations log.csv > /dev/full 2> err || code=$?
[ "$code" = 3 ]
grep -q 'the summary is incomplete' err
