Drivers who choose freely
  States on the road: 2
    0  where stranding is certain, whatever the driver does
    2  where it isn't certain, but no driver can rule it out
    0  where it's avoidable, by the right decisions
    0  where it can't happen
  Best case: 16.6666% to 16.6667% chance of being stranded
  Worst case: 16.6666% to 16.6667% chance of being stranded

Claims: 1 passed, 1 failed, 0 undecided
  PASS: Just over
    claimed     stranded < 16.666667%, for drivers who choose freely
    worst case  16.6666666% to 16.6666667%, which meets the threshold
    best case   16.6666666% to 16.6666667%, which meets the threshold
  FAIL: Just under
    claimed     stranded <= 16.66666%, for drivers who choose freely
    worst case  16.666666% to 16.666667%, which breaks the threshold
    best case   16.666666% to 16.666667%, which breaks the threshold
