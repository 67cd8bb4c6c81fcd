Drivers who choose freely
  States on the road: 3
    0  where stranding is certain, whatever the driver does
    0  where it isn't certain, but no driver can rule it out
    3  where it's avoidable, by the right decisions
    0  where it can't happen
  Best case: 0% chance of being stranded
    at    battery  decision
    fork  55..60   flat
  Worst case: 25% chance of being stranded
    at    battery  decision
    fork  55..60   hill

Drivers who choose freely, to arrive within 100
  States on the road: 5
  Best case: 82.5% chance of being on time
    at    elapsed  battery  decision
    fork  30       55..60   flat
    fork  60       60       hill
  Worst case: 45% chance of being on time
    at    elapsed  battery  decision
    fork  30       55..60   hill
    fork  60       60       flat

Claims: 1 passed, 0 failed, 0 undecided
  PASS: Over two in five are on time
    claimed     arrived within 100 > 40%, for drivers who choose freely
    worst case  45%, which meets the threshold
    best case   82.5%, which meets the threshold
