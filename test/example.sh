#!/bin/sh
# Runs the built program on the example, whose faults are known, and on files that a fake disk lacks.
set -e
example=$(dirname "$0")/../example

expect_line() {
  grep -qE -- "$1" out || { echo "expected '$1' in:"; cat out; exit 1; }
}

python3 "$example/make_readings.py" in
"$PROGRAM" list "$example/plant.json" in > out
expect_line '^ +1  danger .* SAG 1, pinion bearing  '
expect_line '^ +2  alert .* SAG 1, girth gear  '
expect_line '^ +3  growing .* Ball 2, inboard bearing \(ambiguous\)'
expect_line '^ +4  growing .* Ball 2, outboard bearing \(ambiguous\)'
expect_line '^ +5  normal '
expect_line 'girth gear: alert .*; sidebands at 1 and 2.8\)$'
expect_line '^  SAG 1, girth gear, wheel on mill: not measured$'
expect_line '273 readings: 243 used, 15 stopped, 12 unsteady, 3 unreadable$'

# README.md shows how this list begins.
sed -n '/^    Watch list/,/^[^ ]/s/^    //p' "$example/../README.md" > shown
[ -s shown ]
grep . out | head -n "$(wc -l < shown)" | diff shown -

# Two months before, nothing had grown, though the speed and the load were changing just as much.
"$PROGRAM" list "$example/plant.json" in --week 2025-04-16 > out
expect_line '^ +1  alert .* SAG 1, girth gear  '
expect_line '^ +2  normal '

# A pipe, a dead link, a loop, a second name and an odd name are each counted, and none stops the run.
mkfifo in/pipe
ln -s nowhere in/dead
ln -s . in/loop
ln -s sag1-pinion/20250629-0000.csv in/twin
echo x > "in/$(printf '\377\033[2J')"
"$PROGRAM" readings "$example/plant.json" in > out
expect_line "^pipe +unreadable: it isn't a regular file"
expect_line '^twin +unreadable: it repeats sag1-pinion/20250629-0000.csv'
expect_line '278 readings: 243 used, 15 stopped, 12 unsteady, 8 unreadable$'

# A list that couldn't be written isn't reported as a success.
code=0
"$PROGRAM" list "$example/plant.json" in > /dev/full 2> out || code=$?
[ "$code" = 3 ]
expect_line 'output was lost'
