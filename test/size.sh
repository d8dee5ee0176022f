#!/bin/sh
# Times half a year of readings, every six hours from three sensors, with 6,400 lines in each.
set -e
example=$(dirname "$0")/../example

python3 "$example/make_readings.py" in 182 4
start=$(date +%s)
"$PROGRAM" list "$example/plant.json" in > out
echo "2,184 readings took $(($(date +%s) - start)) s"
grep -qE '^ +1  danger .* SAG 1, pinion bearing  ' out
grep -qE '2184 readings: ' out
