#!/bin/sh
# Runs the built program, $PROGRAM, on a route of some 240,000 pairs of a state and a time. In finer
# units it has the same states, so it has to get the same report, and no more slowly.
set -eu

# Takes the number of units in a minute.
report_in() {
  timeout 30 "$PROGRAM" - --brief > report <<END
let minute = $1
battery: 0..400 = 400
var leg: 0..12 = 0
action drive {
  60%: use 71, spend 50 * minute, leg = leg + 1
  30%: use 83, spend 57 * minute, leg = leg + 1
  10%: use 100, spend 71 * minute, leg = leg + 1
}
action plug when battery < 300 { 60%: charge 150, spend 31 * minute; 40%: use 2, spend 7 * minute }
arrived when leg == 12
claim "Any chance": arrived within 1000 * minute >= 0%
END
  sed 's/within [0-9]*//' report
}

report_in 1 > minutes
report_in 60000000000 > nanoseconds
grep -F 'States on the road: 241,753' minutes
cmp minutes nanoseconds
