# Notes

## Open questions
- **Which bounds have to straddle a threshold for a claim to be undecided?** We take them to be the
  lower and upper bounds of the worst case. So a claim that a careful driver meets and a careless one
  breaks fails, and the report says that the best case would meet it.
- **Is a driver who waits forever safe?** We say yes, since that truck never runs out of energy. The
  report warns when the best case leaves a trip unfinished.

## Rules that must always hold
1. The probabilities of an action's outcomes add up to exactly one, or my model is refused.
2. A battery level is always a whole number within the range that I declared.
3. The true best and worst chances lie within the bounds that I'm shown.
4. A claim passes only if its worst-case bound meets the threshold. If the bounds straddle the
   threshold, it's undecided.
5. If I'm told that stranding is certain, no driver can escape it. If I'm told that it's avoidable,
   some driver is never stranded.
6. A driver who follows the decisions shown for a case runs the risk shown for that case.
