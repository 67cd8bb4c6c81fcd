Drivers who choose freely
  States on the road: 3
    0  where stranding is certain, whatever the driver does
    0  where it isn't certain, but no driver can rule it out
    3  where it's avoidable, by the right decisions
    0  where it can't happen
  Best case: 0% chance of being stranded
    at    battery  decision
    fork  40..80   drive
  Worst case: 100% chance of being stranded
    at    battery  decision
    fork  40..80   rest

Drivers who choose freely, to arrive within 50
  States on the road: 3
  Best case: 100% chance of being on time
    at    elapsed  battery  decision
    fork  20..30   40..80   drive
  Worst case: 0% chance of being on time
    at    elapsed  battery  decision
    fork  20..30   40..80   rest

Claims: 0 passed, 1 failed, 0 undecided
  FAIL: On time
    claimed     arrived within 50 >= 50%, for drivers who choose freely
    worst case  0%, which breaks the threshold
    best case   100%, which meets the threshold
