Drivers who choose freely
  States on the road: 3
    0  where stranding is certain, whatever the driver does
    0  where it isn't certain, but no driver can rule it out
    0  where it's avoidable, by the right decisions
    3  where it can't happen
  Best case: 0% chance of being stranded
    No decision makes a difference.
    Warning: this driver may never arrive, and a trip that never ends counts as safe.
  Worst case: 0% chance of being stranded
    No decision makes a difference.

Claims: 1 passed, 0 failed, 0 undecided
  PASS: The shuttle never runs out
    claimed     stranded <= 0%, for drivers who choose freely
    worst case  0%, which meets the threshold
    best case   0%, which meets the threshold
