Drivers who choose freely
  States on the road: 4
    0  where stranding is certain, whatever the driver does
    0  where it isn't certain, but no driver can rule it out
    4  where it's avoidable, by the right decisions
    0  where it can't happen
  Best case: 0% chance of being stranded
    at    battery  decision
    fork  40..55   top_up
  Worst case: 50% chance of being stranded
    at    battery  decision
    fork  40..55   drive

Drivers who choose freely, to arrive within 100
  States on the road: 4
  Best case: 80% chance of being on time
    at    elapsed  battery  decision
    fork  9..35    40..55   top_up
  Worst case: 50% chance of being on time
    at    elapsed  battery  decision
    fork  9..35    40..55   drive

Claims: 1 passed, 0 failed, 0 undecided
  PASS: Half are on time
    claimed     arrived within 100 >= 50%, for drivers who choose freely
    worst case  50%, which meets the threshold
    best case   80%, which meets the threshold
