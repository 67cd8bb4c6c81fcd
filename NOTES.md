# Notes

## Rules that must always hold
1. The probabilities of an action's outcomes add up to exactly one, or my model is refused.
2. A battery level is always a whole number within the range that I declared.
3. The true best and worst chances, of being stranded or of being on time, lie within the bounds that
   I'm shown. So does the chance of a driver who follows that case's decisions.
4. A claim passes only if its worst-case bound meets the threshold, and so only if every driver under
   its policy does, even one who watches the clock. If the worst case's own two bounds straddle the
   threshold, it's undecided.
5. If I'm told that stranding is certain, no driver can escape it. If I'm told that it's avoidable,
   some driver is never stranded.
6. If my model says where a trip arrives and I get a report, then from every state that a trip can
   come to, under each policy, the trip can still end.
7. A report always covers the whole model. The limit on states can refuse a model, but never changes
   a chance or a verdict.
8. `spend` never changes a section or a verdict on stranding.
9. Giving times as ranges loses no decision: each is covered by a row that gives it. It never makes a
   table longer, and changes no chance, count, verdict, exit code or section on stranding.
10. Any truck that a case's driver can come to, and that a row covers, has a decision to make and may
    take that row's action.
11. Charging or setting the battery never rescues a truck that a `stranded when` line holds for just
    before.

## Other rules

### Reading a model
- An expression runs on over a line's end. So if an outcome's probability starts with a minus, the
  outcome before it has to end with `;`, or the model is refused.
- A line, and so a comment, ends at any of Unicode's line ends, such as LF, CR LF, CR or U+2028.
- An effect that starts with `spend =` sets a variable of that name.
- A deadline that ends in an `if` needs parentheses, as the left side of any comparison does.
- A `spend` that no trip comes to is enough for a deadline. If the `arrived` line is missing as well as
  any `spend`, it's the `arrived` line that the refusal names.
- A bare percentage can't be an effect's value, a deadline, or a variable's start or limit, or be
  compared with a level. That holds through names and arithmetic, as in `battery - 1 < low`.
- A comparison is also refused if a side that has a percentage in it comes to less than 1, and
  to less than 1% of what a whole battery adds to the other side, as in `battery * 0.9 < 20%` on a
  battery of 400. It's let off if the battery adds at most 1, as it does to `battery / 400`. This is
  judged with the other variables at their lowest, initial and highest values.

### Trips
- If a state is both arrived and stranded, it's stranded. Of several `arrived` or `stranded` lines,
  any one is enough.
- `charge 0`, and a setting that lowers the battery, also have the `stranded when` lines looked at
  first. If one can't be worked out there, as when it divides by zero, the model is refused.
- Actions may share a name, and `forbid` then covers them all, but two can't be open at once. In every
  table, they're the same decision.
- Probabilities that depend on the state are checked in each state where a trip finds their action
  open. Fixed ones are always checked. An outcome whose probability is 0 never happens.
- An amount of energy or time has to be whole, and can't be negative. That's checked wherever a trip
  comes to the effect, however late, and even if no claim has a deadline.

### Refusals
- A model is refused if a trip can come to a state that isn't an end and has no open action, even if
  it's a policy that forbids them all. Mistakes like this come with the end of a shortest trip there.
- If free drivers can be left with no way to end, no policy is blamed. Otherwise it's the first policy
  that leads there, whether or not a claim names it.
- A model is refused as soon as it's found to have too many states, before any section is solved. One
  that also has a mistake may get either refusal.
- The variable that's blamed for too many states is judged by the states that the current section had
  found, counting those where the trip is over. On a tie, it's the one declared first, and a deadline's
  `elapsed` counts as declared last. A truck that's late, or is stranded partway through an outcome,
  has no values to count.

### The report
- The decisions listed are those that the case's driver may come to, where there's more than one action
  and the truck's fate isn't settled. It's settled where stranding, or for a deadline being on time, is
  certain for every driver or impossible for all. A row's battery range covers only the levels that
  this driver can have there.
- If actions tie, or the bounds can't tell them apart, one of them is shown.
- Runs of times are made from the earliest time on, and each is as long as it can be. Two decisions
  that tie still can't have overlapping ranges, and a truck whose trip is over has no decision to make.
- In a deadline's table, a variable named `elapsed` is the first of the two columns of that name.
- Bounds are shown to six significant digits, or more if a verdict needs them.
- If one bound on a loop lags behind the other, up to three tries are made to start it again from
  there. Their sweeps don't count toward `--max-sweeps`, so a try that fails never widens the bounds.
- A model with no claims gets its report, and exits with 0.
