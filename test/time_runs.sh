#!/bin/sh
# Runs the built program, $PROGRAM, on a stop where a truck can be at half a million different times.
set -eu

timeout 60 "$PROGRAM" - > report <<'END'
battery: 0..100 = 100
action wait { 1: spend 1 }
action drive { 1: use 50 }
arrived when battery == 50
claim "Any chance": arrived within 500000 >= 0%
END
grep -Fx '    0..500000  100      wait' report
test "$(wc -l < report)" -lt 30
