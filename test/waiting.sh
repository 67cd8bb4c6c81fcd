#!/bin/sh
# Runs the built program, $PROGRAM, on long routes where a driver can wait at every step, in loops of
# several kinds and sizes. Each has 200,000 states and takes a second or two. Work that grows with
# the square of a route's length would take many minutes.
set -eu

# A driver who moves on may arrive at any step, but is stranded after the last.
one_way='action drive { 99%: step = step + 1; 1%: battery = 0 }
  arrived when battery == 0
  stranded when step == last'

# A driver who moves on may slip back, and is stranded below the first step.
two_way='action drive { 99%: step = step + 1; 1%: step = step - 1 }
  arrived when step == last
  stranded when step < 0'

clock='action wait { 1: hour = next }'
queue='action wait { 50%: hour = next; 50%: hour = 0 }'

for route in "$one_way" "$two_way"; do
  for waiting in "$clock" "$queue"; do
    for hours in 1 2 5 24; do
      cat > model <<END
let last = floor(200000 / $hours)
battery: 0..1 = 1
var step: -1..last = 0
var hour: 0..$hours - 1 = 0
let next = if hour + 1 < $hours then hour + 1 else 0
$waiting
$route
END
      timeout 30 "$PROGRAM" model --brief --max-sweeps 1 > report \
        || { echo "exit code $? (124 is too slow) on:"; cat model; exit 1; }
      grep -F 'this driver may never arrive' report
    done
  done
done

# One loop of all the states, with 20 ways out of each. It's merged into a node that has them all.
{
  echo 'battery: 0..1 = 1 var minute: 0..199999 = 0 arrived when battery == 0'
  echo 'action wait { 1: minute = if minute < 199999 then minute + 1 else 0 }'
  for road in $(seq 20); do
    echo "action road_$road { $road%: use 2; 1 - $road%: battery = 0, minute = 0 }"
  done
} > model
timeout 60 "$PROGRAM" model --brief > report
grep -F 'Worst case: 20% chance' report
