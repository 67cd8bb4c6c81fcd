# Notes

## Rules that must always hold
1. The probabilities of an action's outcomes add up to exactly one, or my model is refused.
2. A battery level is always a whole number within the range that I declared.
3. The true best and worst chances lie within the bounds that I'm shown.
4. A claim passes only if its worst-case bound meets the threshold. If the worst case's own two
   bounds straddle the threshold, it's undecided.
5. If I'm told that stranding is certain, no driver can escape it. If I'm told that it's avoidable,
   some driver is never stranded.
6. A driver who follows the decisions shown for a case runs the risk shown for that case.
7. If my model says where a trip arrives and I get a report, then from every state that a trip can
   come to, under each policy, the trip can still end.
8. A report always covers the whole model. The limit on states can refuse a model, but never changes
   a chance or a verdict.
9. A deadline claim passes only if every driver under its policy, even one who watches the clock, has
   at least the claimed chance of being on time.
10. The true best and worst chances of being on time lie within the bounds that I'm shown, and so does
    the chance of a driver who follows that case's decisions.
11. `spend` never changes a section or a verdict on stranding.
12. Giving times as ranges loses no decision: each is covered by a row that gives it. It never makes a
    table longer, and changes no chance, count, verdict, exit code or section on stranding.
13. Charging or setting the battery never rescues a truck that a `stranded when` line holds for just
    before.
14. Any truck that a case's driver can come to, and that a row covers, has a decision to make and may
    take that row's action.

## Other rules
- A battery at the bottom of its range hasn't stranded the truck. Only needing more does.
- If a state is both arrived and stranded, it's stranded. Of several `arrived` or `stranded` lines,
  any one is enough.
- The `stranded when` lines are looked at before any charge or setting of the battery, even `charge 0`
  or one that lowers it. If one can't be worked out there, as when it divides by zero, the model is
  refused.
- A model is refused if a trip can come to a state that isn't an end and has no open action, even if
  it's a policy that forbids them all. Mistakes like this come with the end of a shortest trip there.
- A model that has an `arrived` line is refused if a trip can come to a state from which no decisions
  and no luck lead to arrival or stranding. If free drivers can come to one, no policy is blamed.
  Otherwise it's the first policy that leads to one, whether or not a claim names it.
- A driver who could move on but waits forever is safe, and so is an endless trip in a model with no
  `arrived` line. The report warns when the best case leaves a trip unfinished.
- A model is refused as soon as it's found to have more states on the road than `--max-states`, before
  any section is solved. One that also has a mistake may get either refusal. The limit has to fit in
  64 bits, like any other number.
- That refusal names the variable with the most different values among the states that the current
  section had found, counting those where the trip is over. On a tie, it's the one declared first.
  In a deadline's section, `elapsed` is a variable that's declared last. A truck that has run out of
  energy, or is past the deadline, has no values to count.
- Actions may share a name, and `forbid` then covers them all, but two can't be open at once. In every
  table, they're the same decision.
- Probabilities that depend on the state are checked in each state where a trip finds their action
  open. Fixed ones are always checked. An outcome whose probability is 0 never happens.
- An amount of energy or time has to be whole, and can't be negative. That's checked wherever a trip
  comes to the effect, however late, and even if no claim has a deadline.
- An effect that starts with `spend =` sets a variable of that name. A variable named `elapsed` has
  nothing to do with time, and in a deadline's table it's the first of the two columns of that name.
- Any `spend` effect is enough for a deadline, even one that no trip comes to. If the `arrived` line is
  missing too, that's what the refusal names.
- A deadline that ends in an `if` needs parentheses, as the left side of any comparison does.
- A percentage is just a number, and there's no `of`. Only the next two rules refuse its misuse, so
  `battery < 100 + 2 * 10%` and `use ceil(2 * 10%)` are accepted.
- A bare percentage can't be an effect's value, a deadline, or a variable's start or limit, or be
  compared with a level, since `battery < 20%` wouldn't mean a fifth of the battery. That holds through
  names and arithmetic, as in `battery - 1 < low`. A share, such as `battery / 400`, can be compared
  with one, unless the next rule takes it for a level.
- A comparison is also refused by its sizes, as `battery < 2 * 10%` and `battery * 0.9 < 20%` are on
  a battery of 400. That's when the side with the percentage comes to less than 1, and to less than
  1% of what a whole battery adds to the other side, unless it adds at most 1, as it does to
  `battery / 400`. It's judged with the other variables at their lowest, initial and highest values.
- The decisions listed are those that the case's driver may come to, where there's more than one
  action and stranding is neither certain nor impossible. A row's battery range covers only the levels
  that this driver can have there. If actions tie, or the bounds can't tell them apart, one of them
  is shown. But the worst case never passes up a risk for none, nor the best case a hope for none.
- A deadline's section lists decisions in the same way, where being on time is neither sure for every
  driver nor impossible for all.
- Runs of times are made from the earliest time on, and each is as long as it can be. A time starts a
  new run if joining would make the battery ranges of two different decisions overlap, even ones that
  tie, or would make a row cover a truck that has no decision to make. A truck whose trip is over is
  one of those.
- In a section on stranding, where a driver can be sure to arrive, the best case's driver does, and
  doesn't wait forever.
- A claim that a careful driver meets and a careless one breaks fails, and isn't undecided. The report
  says that the best case would meet it.
- Bounds have 18 decimal places. So a worst case that's on its threshold, or too near to tell apart,
  is undecided unless its bounds come out exact. They're shown to six significant digits, or more if
  a verdict needs them.
- If one bound on a loop lags behind the other, up to three tries are made to start it again from
  there. Their sweeps don't count toward `--max-sweeps`, so a try that fails never widens the bounds.
- A number's numerator and denominator have to fit in 64 bits, and so does the common denominator of
  an action's probabilities. An expression may have 5,000 operands, with its names written out, and
  about 200 levels of nesting. Beyond those, a model is refused and never rounded.
- A number can be written with 18 decimal places, or 16 before a `%`, counting any zeros at its end.
- An expression runs on over a line's end. So if an outcome's probability starts with a minus, the
  outcome before it has to end with `;`, or the model is refused.
- A line, and so a comment, ends at any of Unicode's line ends, such as LF, CR LF, CR or U+2028.
- A model with no claims gets its report, and exits with 0.
