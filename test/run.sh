#!/bin/sh
# Runs the built program, $PROGRAM, on large inputs. It starts in an empty folder.
set -eu

expect_count() {
  found=$(grep -c -- "$2" out || true)
  [ "$found" = "$1" ] || { echo "expected $1 lines with '$2', but found $found"; exit 1; }
}

# An hour at 50 ticks a second, with a bump on every tenth tick.
cat > patrol.tree <<'TREE'
mechanism drive
switch bumper
action patrol
  needs drive
  run drive = 0.5
action back_off
  needs drive
  run drive = -0.5
  takes 3 ticks
tree
  repeat
    fallback
      sequence remember
        if bumper
        do back_off
      do patrol
TREE
awk 'BEGIN { print "tick,bumper"; for (t = 1; t <= 180000; t++) print t "," (t % 10 == 5) }' > hour.csv
"$PROGRAM" patrol.tree hour.csv > out
expect_count 18000 'patrol is interrupted'
expect_count 18000 ' 0 patrol (stop)'
expect_count 54000 ' -0.5 back_off'
"$PROGRAM" patrol.tree hour.csv --timeline > out
expect_count 3600 '^tick'

# The deepest tree, ending in the deepest condition.
awk 'BEGIN {
  print "switch bumper\naction idle\ntree"
  for (depth = 1; depth < 500; depth++) { indent = indent " "; print indent "sequence" }
  for (depth = 0; depth < 500; depth++) nots = nots "not "
  print indent " if " nots "bumper\n" indent " do idle"
}' > deep.tree
printf 'tick,bumper\n1,1\n2,0\n' > two.csv
"$PROGRAM" deep.tree two.csv > out
expect_count 1 'idle is interrupted'

# The deepest parallels, which end and go on by turns. A walk that visited a branch twice would hang.
awk 'BEGIN {
  print "switch safe\naction idle\ntree\n fallback"
  indent = " "
  for (depth = 2; depth < 500; depth++) { indent = indent " "; print indent "parallel" }
  print indent " if safe\n" indent " do idle\n  do idle"
}' > nested.tree
awk 'BEGIN { print "tick,safe"; for (t = 1; t <= 100; t++) print t "," (t % 2) }' > flicker.csv
"$PROGRAM" nested.tree flicker.csv > out
expect_count 99 ' is interrupted: '

# The deepest step, whose guard fails each time that it's left with its action just done.
awk 'BEGIN {
  print "switch safe\naction aim\n takes 1\naction shoot\ntree\n repeat\n  sequence\n   if safe"
  indent = "   "
  print indent "sequence remember"
  for (depth = 4; depth < 500; depth++) { indent = indent " "; print indent "sequence" }
  print indent " if safe\n" indent " do aim\n    do shoot"
}' > guarded.tree
"$PROGRAM" guarded.tree flicker.csv > out
expect_count 50 'aim is done'
expect_count 0 'shoot'

# 500 parallel actions that take turns with one mechanism.
awk 'BEGIN {
  print "mechanism arm\naction nudge\n needs arm\n takes 1\ntree\n parallel"
  for (i = 0; i < 500; i++) print "  do nudge"
}' > wide.tree
printf 'tick\n1\n2000\n' > long.csv
"$PROGRAM" wide.tree long.csv --changes > out
expect_count 500 ' starts: '
expect_count 1 'The routine succeeded at tick 1000'

# The longest gap between two rows, after a first tick that's far larger.
printf 'tick,bumper\n1700000000000,0\n1700001000000,1\n' > gap.csv
"$PROGRAM" patrol.tree gap.csv --changes > out
expect_count 1 '^1700001000000  0 patrol (stop)'

# A chain of 3,000 signals, each of which uses the next, and a count as long as the longest gap.
awk 'BEGIN {
  print "switch bumper\naction idle\n until s1\ntree\n do idle"
  for (i = 1; i < 3000; i++) print "signal s" i "\n on s" (i + 1)
  print "signal s3000\n on bumper for 1000"
}' > chain.tree
printf 'tick,bumper\n1,1\n2000,\n' > held.csv
"$PROGRAM" chain.tree held.csv --changes > out
expect_count 3000 ' turns on: '
expect_count 1 'The routine succeeded at tick 1000'
printf 'switch bumper\nsignal calm\n on not bumper for 1000000\ntree\n repeat\n  if calm\n' > calm.tree
"$PROGRAM" calm.tree gap.csv --changes > out
expect_count 1 '^1700000999999 '
expect_count 1 'calm turns on: .*, for 1,000,000 ticks in a row'

# An hour of legs that each count from their own start, and one action that zeroes 2,000 sensors.
cat > laps.tree <<'TREE'
sensor encoder
action leg
  zero encoder
  until encoder >= 0.9
tree
  repeat
    do leg
TREE
awk 'BEGIN { print "tick,encoder"; for (t = 1; t <= 180000; t++) printf "%d,%.1f\n", t, t / 10 }' > laps.csv
"$PROGRAM" laps.tree laps.csv > out
expect_count 18000 'leg zeroes encoder: '
expect_count 18000 'leg is done: .* (encoder = 0.9)$'
names=$(awk 'BEGIN { for (i = 1; i < 2000; i++) printf "s%d,", i; print "s2000" }')
printf 'sensor %s\naction reset\n zero %s\n takes 99\ntree\n repeat\n  do reset\n' "$names" "$names" > many.tree
values=$(echo "$names" | tr -d s)
printf 'tick,%s\n1,%s\n1000,%s\n' "$names" "$values" "$values" > many.csv
"$PROGRAM" many.tree many.csv --changes > out
expect_count 20000 'reset zeroes '
expect_count 10 'reset zeroes s2000: the recording has 2000$'

# A mistake prints no chart.
code=0
"$PROGRAM" patrol.tree long.csv > out 2> err || code=$?
[ "$code" = 1 ]
[ ! -s out ]
grep -q 'long.csv:1: the header has no column named `bumper`' err

# A chart that can't be written isn't taken for a rehearsal.
if [ -w /dev/full ]; then
  code=0
  "$PROGRAM" patrol.tree hour.csv > /dev/full 2> err || code=$?
  [ "$code" = 3 ]
  grep -q 'the chart is incomplete' err
fi

# Nor is one whose reader has gone, though that needs no message.
{ code=0; "$PROGRAM" patrol.tree hour.csv 2> err || code=$?; echo "$code" > code; } | head -n 1 > out
[ "$(cat code)" = 141 ]
[ ! -s err ]
