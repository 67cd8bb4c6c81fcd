#!/bin/sh
# Runs the built program, $PROGRAM, on models with many states.
set -eu

# A million states in a row. Each step's risk is 10^-6 or 2 * 10^-6, so the chances are
# 1 - (1 - 10^-6)^1000000 and 1 - (1 - 2 * 10^-6)^1000000.
"$PROGRAM" - --brief > long <<'END'
battery: 0..1 = 1
var step: 0..1000000 = 0
action slow { 99.9999%: step = step + 1; 0.0001%: use 2 }
action fast { 99.9998%: step = step + 1; 0.0002%: use 2 }
arrived when step == 1000000
END
grep -F 'States on the road: 1,000,000' long
grep -F 'Best case: 63.212% to 63.2121%' long
grep -F 'Worst case: 86.4664% to 86.4665%' long

# The driver may wait in every state, which once made the graph searches slow.
"$PROGRAM" - --brief > waiting <<'END'
battery: 0..1000 = 1000
var stop: 0..300 = 0
action wait { 1: nothing }
action drive { 60%: use 101, stop = stop + 1; 40%: use 137, stop = stop + 1 }
action plug { 60%: charge 150; 40%: use 1 }
arrived when stop == 300
END
grep -F "300,300  where it's avoidable" waiting
grep -F 'this driver may never arrive' waiting
grep -F 'Worst case: 100% chance' waiting

# While the driver waits, the charger comes free and gets busy again.
timeout 60 "$PROGRAM" - --brief > flickering <<'END'
battery: 0..60000 = 60000
var stop: 0..2 = 0
var charger: {free, busy} = free
action wait { 50%: charger = free; 50%: charger = busy }
action drive { 60%: use 30000, stop = stop + 1; 40%: use 40000, stop = stop + 1 }
action plug when charger == free { 60%: charge 20000; 40%: use 1 }
arrived when stop == 2
END
grep -F "240,004  where it's avoidable" flickering
