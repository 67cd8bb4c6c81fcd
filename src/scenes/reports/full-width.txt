Drivers who choose freely
  States on the road: 5
    0  where stranding is certain, whatever the driver does
    0  where it isn't certain, but no driver can rule it out
    2  where it's avoidable, by the right decisions
    3  where it can't happen
  Best case: 0% chance of being stranded
    位置  battery  decision
    无锡  130      充电
  Worst case: 5% chance of being stranded
    位置  battery  decision
    无锡  130      行驶

Claims: 1 passed, 0 failed, 0 undecided
  PASS: 冬季，满载
    claimed     stranded <= 5%, for drivers who choose freely
    worst case  5%, which meets the threshold
    best case   0%, which meets the threshold
