Drivers who choose freely
  States on the road: 4
    0  where stranding is certain, whatever the driver does
    0  where it isn't certain, but no driver can rule it out
    4  where it's avoidable, by the right decisions
    0  where it can't happen
  Best case: 0% chance of being stranded
    at    battery  decision
    fork  30..50   top_up
  Worst case: 50% chance of being stranded
    at    battery  decision
    fork  30..50   drive

Drivers who choose freely, to arrive within 80
  States on the road: 5
  Best case: 80% chance of being on time
    at    elapsed  battery  decision
    fork  20       30       drive
    fork  20       40       top_up
    fork  30       40       drive
    fork  30       50       top_up
  Worst case: 30% chance of being on time
    at    elapsed  battery  decision
    fork  20       30       top_up
    fork  20       40       drive
    fork  30       40       top_up
    fork  30       50       drive

Claims: 0 passed, 1 failed, 0 undecided
  FAIL: A third are on time
    claimed     arrived within 80 >= 1/3, for drivers who choose freely
    worst case  30%, which breaks the threshold
    best case   80%, which meets the threshold
