Drivers who choose freely
  States on the road: 4
    0  where stranding is certain, whatever the driver does
    0  where it isn't certain, but no driver can rule it out
    3  where it's avoidable, by the right decisions
    1  where it can't happen
  Best case: 0% chance of being stranded
    at    tries  battery  decision
    wuxi  0      130      plug_in
    wuxi  1      130      wait
    Warning: this driver may never arrive, and a trip that never ends counts as safe.
  Worst case: 100% chance of being stranded
    at    tries  battery  decision
    wuxi  0      130      drive

Drivers who follow careful
  States on the road: 4
    0  where stranding is certain, whatever the driver does
    0  where it isn't certain, but no driver can rule it out
    3  where it's avoidable, by the right decisions
    1  where it can't happen
  Best case: 0% chance of being stranded
    at    tries  battery  decision
    wuxi  0      130      plug_in
    wuxi  1      130      wait
    Warning: this driver may never arrive, and a trip that never ends counts as safe.
  Worst case: 40% chance of being stranded
    at    tries  battery  decision
    wuxi  0      130      plug_in
    wuxi  1      130      drive

Claims: 0 passed, 1 failed, 0 undecided
  FAIL: Careful is safe
    claimed     stranded <= 0%, for drivers who follow careful
    worst case  40%, which breaks the threshold
    best case   0%, which meets the threshold
