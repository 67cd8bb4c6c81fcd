Drivers who choose freely
  States on the road: 3
    0  where stranding is certain, whatever the driver does
    0  where it isn't certain, but no driver can rule it out
    2  where it's avoidable, by the right decisions
    1  where it can't happen
  Best case: 0% chance of being stranded
    at    battery  decision
    fork  30       flat
  Worst case: 4% chance of being stranded
    at    battery  decision
    fork  30       hill

Drivers who choose freely, to arrive within 80
  States on the road: 5
  Best case: 78% chance of being on time
    at    elapsed  battery  decision
    fork  20       30..80   hill
    fork  40       80       hill
  Worst case: 0% chance of being on time
    at    elapsed  battery  decision
    fork  20       30..80   flat
    fork  40       80       flat

Claims: 1 passed, 0 failed, 0 undecided
  PASS: On time
    claimed     arrived within 80 >= 0%, for drivers who choose freely
    worst case  0%, which meets the threshold
    best case   78%, which meets the threshold
