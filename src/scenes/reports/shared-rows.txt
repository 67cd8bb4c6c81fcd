Drivers who choose freely
  States on the road: 7
    0  where stranding is certain, whatever the driver does
    0  where it isn't certain, but no driver can rule it out
    4  where it's avoidable, by the right decisions
    3  where it can't happen
  Best case: 0% chance of being stranded
    at    battery  decision
    fork  35..45   top_up
  Worst case: 20% chance of being stranded
    at    battery  decision
    fork  35..45   drive

Drivers who choose freely, to arrive within 100
  States on the road: 7
  Best case: 92% chance of being on time
    at    elapsed  battery  decision
    fork  20..30   35..45   top_up
    fork  20..30   70..80   drive
    fork  40       75       drive
  Worst case: 68% chance of being on time
    at    elapsed  battery  decision
    fork  20..30   35..45   drive
    fork  20..30   70..80   top_up
    fork  40       75       top_up

Claims: 1 passed, 0 failed, 0 undecided
  PASS: Most are on time
    claimed     arrived within 100 > 50%, for drivers who choose freely
    worst case  68%, which meets the threshold
    best case   92%, which meets the threshold
