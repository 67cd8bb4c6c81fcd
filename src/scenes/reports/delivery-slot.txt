Drivers who choose freely
  States on the road: 9
    0  where stranding is certain, whatever the driver does
    4  where it isn't certain, but no driver can rule it out
    0  where it's avoidable, by the right decisions
    5  where it can't happen
  Best case: 0.96% chance of being stranded
    at    tries  battery  decision
    wuxi  0      130      plug_in
    wuxi  1      125      plug_in
  Worst case: 6% chance of being stranded
    at    tries  battery  decision
    wuxi  0      130      drive

Drivers who follow top_up
  States on the road: 9
    0  where stranding is certain, whatever the driver does
    4  where it isn't certain, but no driver can rule it out
    0  where it's avoidable, by the right decisions
    5  where it can't happen
  Best case: 0.96% chance of being stranded
    No decision makes a difference.
  Worst case: 0.96% chance of being stranded
    No decision makes a difference.

Drivers who follow top_up, to arrive within 300
  States on the road: 11
  Best case: 73.84% chance of being on time
    at    tries  elapsed  battery  decision
    wuxi  0      100      160      drive
  Worst case: 48.64% chance of being on time
    at    tries  elapsed  battery  decision
    wuxi  0      100      160      plug_in
    wuxi  1      120      155      plug_in

Claims: 1 passed, 1 failed, 0 undecided
  PASS: Topping up is safe
    claimed     stranded <= 1%, for drivers who follow top_up
    worst case  0.96%, which meets the threshold
    best case   0.96%, which meets the threshold
  FAIL: Topping up makes the slot
    claimed     arrived within 300 >= 80%, for drivers who follow top_up
    worst case  48.64%, which breaks the threshold
    best case   73.84%, which breaks the threshold
