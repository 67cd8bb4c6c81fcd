Drivers who choose freely
  States on the road: 5
    0  where stranding is certain, whatever the driver does
    1  where it isn't certain, but no driver can rule it out
    0  where it's avoidable, by the right decisions
    4  where it can't happen
  Best case: 10% chance of being stranded
    No decision makes a difference.
  Worst case: 10% chance of being stranded
    No decision makes a difference.

Drivers who choose freely, to arrive within 10
  States on the road: 5
  Best case: 90% chance of being on time
    leg  load   elapsed  battery  decision
    1    heavy  9        5        hurry
    1    heavy  9        7..8     hurry
    1    heavy  10       4        hurry
  Worst case: 20% chance of being on time
    leg  load   elapsed  battery  decision
    1    heavy  9        5        dawdle
    1    heavy  9        7..8     dawdle
    1    heavy  10       4        dawdle

Claims: 1 passed, 0 failed, 0 undecided
  PASS: One in five
    claimed     arrived within 10 >= 20%, for drivers who choose freely
    worst case  20%, which meets the threshold
    best case   90%, which meets the threshold
