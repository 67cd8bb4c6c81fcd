Drivers who choose freely
  States on the road: 9
    0  where stranding is certain, whatever the driver does
    4  where it isn't certain, but no driver can rule it out
    0  where it's avoidable, by the right decisions
    5  where it can't happen
  Best case: 0.96% chance of being stranded
    at    tries  battery  decision
    wuxi  0      130      plug_in
    wuxi  1      125      plug_in
  Worst case: 6% chance of being stranded
    at    tries  battery  decision
    wuxi  0      130      drive

Drivers who follow top_up
  States on the road: 9
    0  where stranding is certain, whatever the driver does
    4  where it isn't certain, but no driver can rule it out
    0  where it's avoidable, by the right decisions
    5  where it can't happen
  Best case: 0.96% chance of being stranded
    No decision makes a difference.
  Worst case: 0.96% chance of being stranded
    No decision makes a difference.

Claims: 1 passed, 1 failed, 0 undecided
  FAIL: Drivers can be left to choose
    claimed     stranded <= 1%, for drivers who choose freely
    worst case  6%, which breaks the threshold
    best case   0.96%, which meets the threshold
  PASS: Topping up is enough
    claimed     stranded <= 1%, for drivers who follow top_up
    worst case  0.96%, which meets the threshold
    best case   0.96%, which meets the threshold
