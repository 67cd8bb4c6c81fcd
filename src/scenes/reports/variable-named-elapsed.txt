Drivers who choose freely
  States on the road: 4
    0  where stranding is certain, whatever the driver does
    0  where it isn't certain, but no driver can rule it out
    4  where it's avoidable, by the right decisions
    0  where it can't happen
  Best case: 0% chance of being stranded
    at    elapsed  battery  decision
    fork  0        40..45   top_up
    fork  1        40       top_up
  Worst case: 50% chance of being stranded
    at    elapsed  battery  decision
    fork  0        40..45   drive
    fork  1        40       drive

Drivers who choose freely, to arrive within 100
  States on the road: 5
  Best case: 80% chance of being on time
    at    elapsed  elapsed  battery  decision
    fork  0        20..30   40..45   top_up
    fork  1        25..35   40       top_up
  Worst case: 50% chance of being on time
    at    elapsed  elapsed  battery  decision
    fork  0        20..30   40..45   drive
    fork  1        25..35   40       drive

Claims: 0 passed, 1 failed, 0 undecided
  FAIL: Nine in ten
    claimed     arrived within 100 >= 90%, for drivers who choose freely
    worst case  50%, which breaks the threshold
    best case   80%, which breaks the threshold
