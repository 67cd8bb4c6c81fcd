Drivers who choose freely
  States on the road: 1
    1  where stranding is certain, whatever the driver does
    0  where it isn't certain, but no driver can rule it out
    0  where it's avoidable, by the right decisions
    0  where it can't happen
  Best case: 100% chance of being stranded
    No decision makes a difference.
  Worst case: 100% chance of being stranded
    No decision makes a difference.

Claims: 0 passed, 1 failed, 0 undecided
  FAIL: Keeps its reserve
    claimed     stranded <= 0%, for drivers who choose freely
    worst case  100%, which breaks the threshold
    best case   100%, which breaks the threshold
