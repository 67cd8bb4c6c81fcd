Drivers who choose freely
  States on the road: 4
    0  where stranding is certain, whatever the driver does
    0  where it isn't certain, but no driver can rule it out
    0  where it's avoidable, by the right decisions
    4  where it can't happen
  Best case: 0% chance of being stranded
    No decision makes a difference.
  Worst case: 0% chance of being stranded
    No decision makes a difference.

Drivers who follow p
  States on the road: 4
    0  where stranding is certain, whatever the driver does
    0  where it isn't certain, but no driver can rule it out
    0  where it's avoidable, by the right decisions
    4  where it can't happen
  Best case: 0% chance of being stranded
    No decision makes a difference.
  Worst case: 0% chance of being stranded
    No decision makes a difference.

Drivers who follow p, to arrive within 100
  States on the road: 4
  Best case: 76.6666% to 76.6667% chance of being on time
    at    elapsed  battery  decision
    fork  20       80       drive
    fork  40       40       drive
  Worst case: 50% chance of being on time
    at    elapsed  battery  decision
    fork  20       80       top_up
    fork  40       40       top_up

Claims: 1 passed, 0 failed, 0 undecided
  PASS: Half are on time
    claimed     arrived within 100 >= 50%, for drivers who follow p
    worst case  50%, which meets the threshold
    best case   76.6666% to 76.6667%, which meets the threshold
