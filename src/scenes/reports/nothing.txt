Drivers who choose freely
  States on the road: 1
    0  where stranding is certain, whatever the driver does
    1  where it isn't certain, but no driver can rule it out
    0  where it's avoidable, by the right decisions
    0  where it can't happen
  Best case: 25% chance of being stranded
    No decision makes a difference.
  Worst case: 25% chance of being stranded
    No decision makes a difference.

Claims: 1 passed, 0 failed, 0 undecided
  PASS: Mostly
    claimed     stranded <= 25%, for drivers who choose freely
    worst case  25%, which meets the threshold
    best case   25%, which meets the threshold
