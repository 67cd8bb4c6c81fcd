#!/bin/sh
# Runs the built program, $PROGRAM, on routes where a driver can rest at a rare risk. The best driver
# never does, so each takes a second or two. Sweeps alone would take many minutes.
set -eu

# Takes the exit code, and the report on standard input.
expect_report() {
  code=0
  timeout 30 "$PROGRAM" model --brief > report < /dev/null || code=$?
  [ "$code" = "$1" ] || { echo "exit code $code (124 is too slow) on:"; cat model; exit 1; }
  diff - report
}

cat > model <<'END'
battery: 0..400 = 400
var stop: 0..8 = 0
var hour: 0..23 = 8
let next = if hour == 23 then 0 else hour + 1
action drive {
  60%: use 121, stop = stop + 1, hour = next
  39%: use 154, stop = stop + 1, hour = next
  1%: use 450
}
action plug when battery < 380 { 70%: charge 97, hour = next; 30%: use 3, hour = next }
action rest { 99.99999%: hour = next; 0.00001%: use 450 }
arrived when stop == 8
END
expect_report 0 <<'END'
Drivers who choose freely
  States on the road: 67,392
         0  where stranding is certain, whatever the driver does
    67,392  where it isn't certain, but no driver can rule it out
         0  where it's avoidable, by the right decisions
         0  where it can't happen
  Best case: 7.72553% to 7.72554% chance of being stranded
  Worst case: 100% chance of being stranded

The model makes no claims.
END

cat > model <<'END'
battery: 0..400 = 400
var stop: 0..8 = 0
var charger: {free, busy} = free
action drive {
  60%: use 121, stop = stop + 1
  39%: use 154, stop = stop + 1
  1%: use 450
}
action plug when battery < 380 and charger == free { 70%: charge 97; 30%: use 3 }
action wait { 50%: charger = free; 49.99999%: charger = busy; 0.00001%: use 450 }
arrived when stop == 8
claim "Nineteen in twenty": safe >= 95%
END
expect_report 1 <<'END'
Drivers who choose freely
  States on the road: 5,616
        0  where stranding is certain, whatever the driver does
    5,616  where it isn't certain, but no driver can rule it out
        0  where it's avoidable, by the right decisions
        0  where it can't happen
  Best case: 7.72553% to 7.72554% chance of being stranded
  Worst case: 100% chance of being stranded

Claims: 0 passed, 1 failed, 0 undecided
  FAIL: Nineteen in twenty
    claimed     stranded <= 5%, for drivers who choose freely
    worst case  100%, which breaks the threshold
    best case   7.72553% to 7.72554%, which breaks the threshold
END
