Drivers who choose freely
  States on the road: 2
    0  where stranding is certain, whatever the driver does
    1  where it isn't certain, but no driver can rule it out
    0  where it's avoidable, by the right decisions
    1  where it can't happen
  Best case: 5% chance of being stranded
    at     battery  decision
    depot  400      flat
  Worst case: 20% chance of being stranded
    at     battery  decision
    depot  400      hill

Drivers who choose freely, to arrive within 80
  States on the road: 2
  Best case: 95% chance of being on time
    at     elapsed  battery  decision
    depot  0        400      flat
  Worst case: 80% chance of being on time
    at     elapsed  battery  decision
    depot  0        400      hill

Claims: 1 passed, 1 failed, 0 undecided
  FAIL: Keeps its reserve
    claimed     stranded <= 10%, for drivers who choose freely
    worst case  20%, which breaks the threshold
    best case   5%, which meets the threshold
  PASS: Makes the slot
    claimed     arrived within 80 >= 80%, for drivers who choose freely
    worst case  80%, which meets the threshold
    best case   95%, which meets the threshold
