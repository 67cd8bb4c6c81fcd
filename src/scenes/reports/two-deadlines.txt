Drivers who choose freely
  States on the road: 2
    0  where stranding is certain, whatever the driver does
    0  where it isn't certain, but no driver can rule it out
    2  where it's avoidable, by the right decisions
    0  where it can't happen
  Best case: 0% chance of being stranded
    at    battery  decision
    fork  60       flat
  Worst case: 25% chance of being stranded
    at    battery  decision
    fork  60       hill

Drivers who choose freely, to arrive within 100
  States on the road: 5
  Best case: 87.5% chance of being on time
    at    elapsed  battery  decision
    fork  20..30   60       flat
    fork  45..60   60       hill
  Worst case: 37.5% chance of being on time
    at    elapsed  battery  decision
    fork  20..30   60       hill
    fork  45..60   60       flat

Drivers who choose freely, to arrive within 115
  States on the road: 5
  Best case: 93.75% chance of being on time
    at    elapsed  battery  decision
    fork  20..45   60       flat
    fork  60       60       hill
  Worst case: 56.25% chance of being on time
    at    elapsed  battery  decision
    fork  20..45   60       hill
    fork  60       60       flat

Claims: 1 passed, 1 failed, 0 undecided
  FAIL: The early slot
    claimed     arrived within 100 >= 50%, for drivers who choose freely
    worst case  37.5%, which breaks the threshold
    best case   87.5%, which meets the threshold
  PASS: The late slot
    claimed     arrived within 115 >= 50%, for drivers who choose freely
    worst case  56.25%, which meets the threshold
    best case   93.75%, which meets the threshold
