Drivers who choose freely
  States on the road: 1
    0  where stranding is certain, whatever the driver does
    0  where it isn't certain, but no driver can rule it out
    0  where it's avoidable, by the right decisions
    1  where it can't happen
  Best case: 0% chance of being stranded
    No decision makes a difference.
  Worst case: 0% chance of being stranded
    No decision makes a difference.

Drivers who choose freely, to arrive within 60
  States on the road: 1
  Best case: 90% chance of being on time
    at     elapsed  battery  decision
    depot  0        100      drive
  Worst case: 0% chance of being on time
    at     elapsed  battery  decision
    depot  0        100      idle

Claims: 1 passed, 1 failed, 0 undecided
  PASS: Never stranded
    claimed     stranded <= 0%, for drivers who choose freely
    worst case  0%, which meets the threshold
    best case   0%, which meets the threshold
  FAIL: Within the hour
    claimed     arrived within 60 >= 90%, for drivers who choose freely
    worst case  0%, which breaks the threshold
    best case   90%, which meets the threshold
