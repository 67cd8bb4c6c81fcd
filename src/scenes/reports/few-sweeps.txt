Drivers who choose freely
  States on the road: 2
    0  where stranding is certain, whatever the driver does
    2  where it isn't certain, but no driver can rule it out
    0  where it's avoidable, by the right decisions
    0  where it can't happen
  Best case: 15.6% to 22% chance of being stranded
  Worst case: 15.6% to 22% chance of being stranded

Claims: 0 passed, 0 failed, 1 undecided
  UNDECIDED: One in five
    claimed     stranded <= 20%, for drivers who choose freely
    worst case  15.6% to 22%, which straddles the threshold
    best case   15.6% to 22%, which straddles the threshold
