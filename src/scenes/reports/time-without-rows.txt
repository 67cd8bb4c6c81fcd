Drivers who choose freely
  States on the road: 4
    0  where stranding is certain, whatever the driver does
    0  where it isn't certain, but no driver can rule it out
    3  where it's avoidable, by the right decisions
    1  where it can't happen
  Best case: 0% chance of being stranded
    at    battery  decision
    fork  40..50   top_up
  Worst case: 40% chance of being stranded
    at    battery  decision
    fork  40..50   drive

Drivers who follow thrifty
  States on the road: 4
    0  where stranding is certain, whatever the driver does
    0  where it isn't certain, but no driver can rule it out
    3  where it's avoidable, by the right decisions
    1  where it can't happen
  Best case: 0% chance of being stranded
    at    battery  decision
    fork  40..50   top_up
  Worst case: 40% chance of being stranded
    at    battery  decision
    fork  40..50   drive

Drivers who follow thrifty, to arrive within 100
  States on the road: 4
  Best case: 84% chance of being on time
    at    elapsed  battery  decision
    fork  20..30   40..50   top_up
  Worst case: 60% chance of being on time
    at    elapsed  battery  decision
    fork  20..30   40..50   drive

Claims: 1 passed, 0 failed, 0 undecided
  PASS: Three in five
    claimed     arrived within 100 >= 60%, for drivers who follow thrifty
    worst case  60%, which meets the threshold
    best case   84%, which meets the threshold
