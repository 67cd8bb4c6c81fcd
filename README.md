# Odds of a stranded truck

`stranded` is a probabilistic model checker for charging policies. Given a model of an electric
truck's route, it finds the best and worst chance of running out of energy, lists the driver's
decisions behind each, and gives a verdict on each reliability claim.

    stet build -o tmp/stranded
    tmp/stranded examples/one-stop.truck
    tmp/stranded examples/jinghu-winter.truck --brief

`--brief` leaves out the decisions, `--max-sweeps N` limits the work spent on each loop of states,
and `-` reads the model from standard input. The exit code is 0 if every claim passes, 1 if any
fails, and otherwise 3 if any is undecided. It's 2 for a wrong model or command line, and 4 if the
report couldn't be written.

## A model

```
battery: 0..280 = 260
var at: {shanghai, wuxi, nanjing} = shanghai
var tries: 0..2 = 0

action drive when at == shanghai {
  70%: use 100, at = wuxi
  30%: use 130, at = wuxi
}

action plug_in when at == wuxi and tries < 2 and battery < 280 {
  60%: charge 280
  40%: use 5, tries = tries + 1  # The charger is busy.
}

action drive when at == wuxi {
  80%: use 120, at = nanjing
  20%: use 150, at = nanjing
}

arrived when at == nanjing

policy top_up {
  forbid drive when at == wuxi and battery < 150 and tries < 2
}

claim "Drivers can be left to choose": stranded <= 1%
claim "Topping up is enough" under top_up: safe >= 99%
```

In each state, the driver picks one of the open actions, and then chance picks one of its outcomes.

| Declaration | Meaning |
|-|-|
| `battery: LOW..HIGH = START` | The battery's range, in whole units of your choice. Every model has one. |
| `var NAME: LOW..HIGH = START` | Another whole number. |
| `var NAME: {A, B, C} = A` | One of some labels, which compare in that order. Variables with the same list share it. |
| `let NAME = EXPRESSION` | A constant, or a formula that's worked out wherever it's used. |
| `action NAME when CONDITION { PROBABILITY: EFFECT, … }` | A choice and its outcomes, whose probabilities add up to exactly 1. |
| `arrived when CONDITION` | The trip ends safely. |
| `stranded when CONDITION` | Another way to be stranded, besides running out in a `use`. |
| `policy NAME { forbid ACTION when CONDITION … }` | Rules that take choices away from the driver. |
| `claim "TITLE" under POLICY: stranded <= 1%` | A claim. It may also say `stranded <`, `safe >=` or `safe >`. |

An action's or a `forbid`'s `when` can be left out, and so can `under`. Declare a name before you
use it.

| Effect | Meaning |
|-|-|
| `use AMOUNT` | Draws energy. If that would take the battery below its range, the truck is stranded. |
| `charge AMOUNT` | Adds energy, and stops at a full battery. |
| `NAME = VALUE` | Sets a variable or the battery. A value outside its range is a mistake in the model. |
| `nothing` | Changes nothing. |

Effects happen from left to right, and each sees the changes before it. Numbers such as `3`, `0.25`,
`40%` and `1/3` are exact. Expressions have `+ - * /`, `== != < <= > >=`, `and`, `or`, `not`,
`if … then … else …`, `min(a, b)`, `max(a, b)`, `floor(a)` and `ceil(a)`. A model is UTF-8 text, and
may have Chinese names and full-width punctuation. `#` starts a comment, and `;` may end an outcome
or a `forbid`.

## The report

There's a section like this for drivers who choose freely, and one for each policy.

```
Drivers who choose freely
  States on the road: 9
    0  where stranding is certain, whatever the driver does
    4  where it isn't certain, but no driver can rule it out
    0  where it's avoidable, by the right decisions
    5  where it can't happen
  Best case: 0.96% chance of being stranded
    at    tries  battery  decision
    wuxi  0      130      plug_in
    wuxi  1      125      plug_in
  Worst case: 6% chance of being stranded
    at    tries  battery  decision
    wuxi  0      130      drive
```

A chance that's one number is exact, and any other is given as a lower and an upper bound. The
verdicts come last. A claim **passes** if the worst case's upper bound meets its threshold, **fails**
if even the lower bound breaks it, and is **undecided** if the two straddle it. If an undecided
claim's bounds are far apart, raise `--max-sweeps`.

A million states take about 6 seconds and 1 GB for each policy. Loops that a truck goes round many
times are slower: 20,000 states on a route of about 100 laps take some 10 seconds for each case.

## What's proved and what's tested

Proved:
- The check on an action's probabilities accepts them only if they add up to exactly one, and keeps
  each one exact. That it's run on every action, and accepts good ones, is only tested.
- In every state of the graph, the battery and each other variable are within their declared ranges.
- Given bounds on a chance, the verdict is a pass exactly when the upper bound meets the threshold,
  and undecided exactly when only the lower one does. So if the true chance is within the bounds, a
  pass or a failure is right. That it's given the worst case's bounds is only tested.
- A model as a whole passes exactly when all its claims do, and fails exactly when one does.
- Tightening the bounds never loses the true chances. Any exact solution of the graph's equations
  that starts within them stays within them, despite rounding, and however early the sweeps stop.
  Rounding them for the report only widens them.

Only tested:
- Which states are certain or avoidable, the bounds that tightening starts from, the merging of
  states that a driver can circle among, that the bounds close in, and that the decisions produce the
  chances shown. These are compared with an exact solver that tries every strategy, on up to 2,000
  small random graphs.
- Reading a model, building its graph, and the report's tables and wording. These have examples, and
  generated routes are compared with a plain calculation.
