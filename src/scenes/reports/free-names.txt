Drivers who choose freely
  States on the road: 1
    0  where stranding is certain, whatever the driver does
    0  where it isn't certain, but no driver can rule it out
    0  where it's avoidable, by the right decisions
    1  where it can't happen
  Best case: 0% chance of being stranded
    No decision makes a difference.
  Worst case: 0% chance of being stranded
    No decision makes a difference.

Drivers who choose freely, to arrive within 7
  States on the road: 1
  Best case: 33.3333% to 33.3334% chance of being on time
    No decision makes a difference.
  Worst case: 33.3333% to 33.3334% chance of being on time
    No decision makes a difference.

Claims: 0 passed, 0 failed, 1 undecided
  UNDECIDED: A third
    claimed     arrived within 7 >= 1/3, for drivers who choose freely
    worst case  33.3333% to 33.3334%, which straddles the threshold
    best case   33.3333% to 33.3334%, which straddles the threshold
