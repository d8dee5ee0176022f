#!/bin/sh
# Times half a year of readings, every six hours from three sensors, with 6,400 lines in each.
set -e
example=$(dirname "$0")/../example

python3 "$example/make_readings.py" in 182 4
start=$(date +%s)
"$PROGRAM" list "$example/plant.json" in > out
echo "2,184 readings took $(($(date +%s) - start)) s"
grep -qE '^ +1  danger .* SAG 1, pinion bearing  ' out
grep -qE '2184 readings: ' out

# The most expected frequencies: 100 multiples, with all the sidebands that each pair's teeth allow.
python3 - "$example/plant.json" > largest.json <<'END'
import json, sys
plant = json.load(open(sys.argv[1]))
plant["settings"]["multiples"] = 100
for drive in plant["drives"]:
    for gear in drive["gears"]:
        gear["sidebands"] = min(10, (gear["from_teeth"] - 1) // 2)
json.dump(plant, sys.stdout)
END
start=$(date +%s)
"$PROGRAM" list largest.json in > out
echo "With the most sidebands, they took $(($(date +%s) - start)) s"
grep -qE '^ +[0-9]+  danger .* SAG 1, pinion bearing ' out
grep -qE '^  SAG 1, girth gear, wheel on mill: not measured$' out

# The same, with every component replaced three weeks before the end.
python3 - largest.json > replaced.json <<'END'
import json, sys
plant = json.load(open(sys.argv[1]))
for drive in plant["drives"]:
    for component in drive["shafts"] + drive["gears"] + drive["bearings"]:
        component["replaced"] = "2025-06-08"
json.dump(plant, sys.stdout)
END
start=$(date +%s)
"$PROGRAM" list replaced.json in > out
echo "With every part replaced, they took $(($(date +%s) - start)) s"
grep -qE ' SAG 1, pinion bearing: danger .*; replaced on 2025-06-08\)$' out
