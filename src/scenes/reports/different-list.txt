Drivers who choose freely
  States on the road: 5
    0  where stranding is certain, whatever the driver does
    0  where it isn't certain, but no driver can rule it out
    4  where it's avoidable, by the right decisions
    1  where it can't happen
  Best case: 0% chance of being stranded
    at    battery  decision
    fork  40..50   top_up
  Worst case: 40% chance of being stranded
    at    battery  decision
    fork  40..50   drive

Drivers who choose freely, to arrive within 100
  States on the road: 6
  Best case: 84% chance of being on time
    at    elapsed  battery  decision
    fork  10..15   40..45   top_up
    fork  20       80       drive
    fork  25..30   40..50   top_up
  Worst case: 56% chance of being on time
    at    elapsed  battery  decision
    fork  10..15   40..45   drive
    fork  20       80       top_up
    fork  25..30   40..50   drive

Claims: 1 passed, 0 failed, 0 undecided
  PASS: Most are on time
    claimed     arrived within 100 > 50%, for drivers who choose freely
    worst case  56%, which meets the threshold
    best case   84%, which meets the threshold
