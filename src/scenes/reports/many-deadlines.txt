Drivers who choose freely
  States on the road: 3
    0  where stranding is certain, whatever the driver does
    1  where it isn't certain, but no driver can rule it out
    1  where it's avoidable, by the right decisions
    1  where it can't happen
  Best case: 0% chance of being stranded
  Worst case: 5% chance of being stranded

Drivers who follow no_swap
  States on the road: 2
    0  where stranding is certain, whatever the driver does
    0  where it isn't certain, but no driver can rule it out
    0  where it's avoidable, by the right decisions
    2  where it can't happen
  Best case: 0% chance of being stranded
  Worst case: 0% chance of being stranded

Drivers who follow no_swap, to arrive within 1440
  States on the road: 2
  Best case: 85% chance of being on time
  Worst case: 85% chance of being on time

Drivers who choose freely, to arrive within 1439
  States on the road: 3
  Best case: 95% chance of being on time
  Worst case: 5% chance of being on time

Drivers who follow no_swap, to arrive within 1441
  States on the road: 2
  Best case: 100% chance of being on time
  Worst case: 100% chance of being on time

Drivers who choose freely, to arrive within 0
  States on the road: 1
  Best case: 0% chance of being on time
  Worst case: 0% chance of being on time

Claims: 3 passed, 2 failed, 0 undecided
  PASS: A day
    claimed     arrived within 1440 >= 85%, for drivers who follow no_swap
    worst case  85%, which meets the threshold
    best case   85%, which meets the threshold
  PASS: A minute less
    claimed     arrived within 1439 >= 5%, for drivers who choose freely
    worst case  5%, which meets the threshold
    best case   95%, which meets the threshold
  FAIL: A day, strictly
    claimed     arrived within 1440 > 85%, for drivers who follow no_swap
    worst case  85%, which breaks the threshold
    best case   85%, which breaks the threshold
  PASS: A minute more
    claimed     arrived within 1441 >= 100%, for drivers who follow no_swap
    worst case  100%, which meets the threshold
    best case   100%, which meets the threshold
  FAIL: At once
    claimed     arrived within 0 > 0%, for drivers who choose freely
    worst case  0%, which breaks the threshold
    best case   0%, which breaks the threshold
