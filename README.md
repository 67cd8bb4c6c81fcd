# Odds of a stranded truck

Can an electric truck get from Shanghai to Nanjing if the one charger on the way may be busy? Is it
safe to leave charging to the drivers, or do they need a rule?

`stranded` answers questions like these for the planners of a fleet. You describe the route, what's
left to chance and what's left to the driver. It works out the chance of running out of energy for the
best driver and for the worst, shows the decisions behind each, and says whether your claims hold. It
can do the same for the chance of arriving by a deadline.

## A first example

This model is in examples/one-stop.truck. In each state of the trip, the driver picks one of the open
actions, and then chance picks one of its outcomes.

```
# Shanghai to Nanjing, past one charger at Wuxi. Energy is in kWh.
battery: 0..280 = 260
var at: {shanghai, wuxi, nanjing} = shanghai
var tries: 0..2 = 0

action drive when at == shanghai {
  70%: use 100, at = wuxi
  30%: use 130, at = wuxi
}

action plug_in when at == wuxi and tries < 2 and battery < 280 {
  60%: charge 280
  40%: use 5, tries = tries + 1  # The charger is busy.
}

action drive when at == wuxi {
  80%: use 120, at = nanjing
  20%: use 150, at = nanjing
}

arrived when at == nanjing

policy top_up {
  forbid drive when at == wuxi and battery < 150 and tries < 2
}

claim "Drivers can be left to choose": stranded <= 1%
claim "Topping up is enough" under top_up: safe >= 99%
```

Build the program, and run it on that file.

    stet build -o tmp/stranded
    tmp/stranded examples/one-stop.truck

It prints this report.

```
Drivers who choose freely
  States on the road: 9
    0  where stranding is certain, whatever the driver does
    4  where it isn't certain, but no driver can rule it out
    0  where it's avoidable, by the right decisions
    5  where it can't happen
  Best case: 0.96% chance of being stranded
    at    tries  battery  decision
    wuxi  0      130      plug_in
    wuxi  1      125      plug_in
  Worst case: 6% chance of being stranded
    at    tries  battery  decision
    wuxi  0      130      drive

Drivers who follow top_up
  States on the road: 9
    0  where stranding is certain, whatever the driver does
    4  where it isn't certain, but no driver can rule it out
    0  where it's avoidable, by the right decisions
    5  where it can't happen
  Best case: 0.96% chance of being stranded
    No decision makes a difference.
  Worst case: 0.96% chance of being stranded
    No decision makes a difference.

Claims: 1 passed, 1 failed, 0 undecided
  FAIL: Drivers can be left to choose
    claimed     stranded <= 1%, for drivers who choose freely
    worst case  6%, which breaks the threshold
    best case   0.96%, which meets the threshold
  PASS: Topping up is enough
    claimed     stranded <= 1%, for drivers who follow top_up
    worst case  0.96%, which meets the threshold
    best case   0.96%, which meets the threshold
```

Start with the verdicts at the end. Drivers can't be left to choose, since the worst of them is stranded
on 6% of trips. With the rule `top_up`, no driver risks more than 0.96%, so the second claim passes.

The sections above them say why. There's one for drivers who choose freely, and one for each policy.
- A *state* is a set of values for the battery and the other variables. The *states on the road* are
  those that a trip can come to before it's over, and the four counts sort them by what a driver can
  still do about stranding.
- The *best case* is the driver who runs the least risk, and the *worst case* is the one who runs the
  most. A chance that's one number is exact, and any other is given as a lower and an upper bound.
- Each table lists that driver's decisions where they matter. At Wuxi with 130 kWh, the best driver
  tries the charger, and tries again if it's busy. The worst drives on.

A claim **passes** if the worst case's upper bound meets its threshold, **fails** if even the lower
bound breaks it, and is **undecided** if the two straddle it. If an undecided claim's bounds are far
apart, raise `--max-sweeps`.

There's a longer route, with Chinese names and changing weather, in examples/jinghu-winter.truck.

## Running it

Give the command a model's file, or `-` to read the model from standard input.

| Option | Meaning |
|-|-|
| `--brief` | It leaves out the decisions. |
| `--max-sweeps N` | It tightens the bounds on each loop of states at most N times. The default is 100,000. |
| `--max-states N` | It refuses a model that has more than N states on the road. The default is 3,000,000. |

The exit code is 0 if every claim passes, 1 if any fails, and otherwise 3 if any is undecided. It's 2
for a wrong model or command line, and 4 if the report couldn't be written. A closed pipe, as with
`| head`, ends the command with the usual 141.

## Writing a model

| Declaration | Meaning |
|-|-|
| `battery: LOW..HIGH = START` | The battery's range, in whole units of your choice. Every model has one. |
| `var NAME: LOW..HIGH = START` | Another whole number. |
| `var NAME: {A, B, C} = A` | One of some labels, which compare in that order. Variables with the same list share it. |
| `let NAME = EXPRESSION` | A constant, or a formula that's worked out wherever it's used. |
| `action NAME when CONDITION { PROBABILITY: EFFECT, … }` | A choice and its outcomes, whose probabilities add up to exactly 1. |
| `arrived when CONDITION` | The trip ends safely. |
| `stranded when CONDITION` | Another way to be stranded, besides running out in a `use`. |
| `policy NAME { forbid ACTION when CONDITION … }` | Rules that take choices away from the driver. |
| `claim "TITLE" under POLICY: stranded <= 1%` | A claim. It may also say `stranded <`, `safe >=` or `safe >`. |
| `claim "TITLE" under POLICY: arrived within DEADLINE >= 95%` | A claim of being on time. It may also say `>`. |

An action's or a `forbid`'s `when` can be left out, and so can `under`. Declare a name before you
use it.

| Effect | Meaning |
|-|-|
| `use AMOUNT` | Draws energy. If that would take the battery below its range, the truck is stranded. |
| `charge AMOUNT` | Adds energy, and stops at a full battery. |
| `spend AMOUNT` | Takes time, in whole units of your choice. |
| `NAME = VALUE` | Sets a variable or the battery. A value outside its range is a mistake in the model. |
| `nothing` | Changes nothing. |

Effects happen from left to right, and each sees the changes before it. The `stranded when` lines are
looked at after a whole outcome, and also just before each effect that charges or sets the battery,
with the values that the earlier effects have made. If one holds there, the truck is stranded as if
it had run out, and no later effect happens. So with `stranded when battery < 40`, a truck with 400
is stranded by `use 390, charge 60`. They aren't looked at between other effects, so
`use 390, at = yard` is judged in the yard. All of that goes for deadlines too.

Numbers such as `3`, `0.25`, `40%` and `1/3` are exact. Expressions have
`+ - * /`, `== != < <= > >=`, `and`, `or`, `not`, `if … then … else …`, `min(a, b)`, `max(a, b)`,
`floor(a)` and `ceil(a)`. A model is UTF-8 text, and may have Chinese names and full-width
punctuation. `#` starts a comment, and `;` may end an outcome or a `forbid`.

A percentage is just a number, so `battery < 20%` is refused. Write `battery < 20% * 280`, or
`battery / 280 < 20%`. `battery < 2 * 10%` is refused too, so write `0.1` for `10%` if you do mean a
part of one unit. Some slips get past this, as [Limits](#limits) explains.

If a model has an `arrived` line, every trip has to have a way to end. So it's refused if a truck can
be left to wait or circle for good, with or without a policy. A driver who could move on, but chooses
to wait forever, counts as safe, and so does an endless trip in a model that has no `arrived` line.
The report warns you when the best case's driver may never finish the trip.

## Time and deadlines

Charging at every chance is safe, but slow. examples/delivery-slot.truck is the first example with its
minutes added.

```
# Shanghai to Nanjing, past one charger at Wuxi. Energy is in kWh, and time is in minutes.
battery: 0..280 = 260
var at: {shanghai, wuxi, nanjing} = shanghai
var tries: 0..2 = 0

action drive when at == shanghai {
  70%: use 100, spend 100, at = wuxi
  30%: use 130, spend 120, at = wuxi
}

action plug_in when at == wuxi and tries < 2 and battery < 280 {
  60%: charge 280, spend 55
  40%: use 5, spend 20, tries = tries + 1
}

action drive when at == wuxi {
  80%: use 120, spend 130, at = nanjing
  20%: use 150, spend 150, at = nanjing
}

arrived when at == nanjing

policy top_up { forbid drive when at == wuxi and battery < 150 and tries < 2 }

claim "Topping up is safe" under top_up: safe >= 99%
claim "Topping up makes the slot" under top_up: arrived within 5 * 60 >= 80%
```

A trip starts at time 0, and only `spend` moves it on. Expressions can't read the time, so it changes
nothing about stranding. A deadline is a constant whole number from 0 up, and needs an `arrived` line
and a `spend` effect somewhere in the model, even if it's only `spend 0`. A trip is on time if it
arrives having spent at most the deadline, counting all of its last outcome. One that's late, is
stranded or never ends isn't on time. So a driver who may wait forever has a worst case of 0%, even if
waiting takes no time.

Each pair of policy and deadline that a claim names gets a section, after those on stranding.

```
Drivers who follow top_up, to arrive within 300
  States on the road: 11
  Best case: 73.84% chance of being on time
    at    tries  elapsed  battery  decision
    wuxi  0      100      160      drive
  Worst case: 48.64% chance of being on time
    at    tries  elapsed  battery  decision
    wuxi  0      100      160      plug_in
    wuxi  1      120      155      plug_in
```

Drivers know the time, and may decide by it. The worst case is the lowest chance here, so a claim
**passes** if its lower bound meets the threshold, and **fails** if even its upper bound breaks it.

Where successive times list the same decisions in the same order, and the model's other variables
agree, the list is printed once for that whole run of times.

```
at    elapsed  battery  decision
fork  20..30   35..45   top_up
fork  20..30   70..80   drive
fork  40       75       drive
```

Find the row whose ranges hold both the truck's time and its battery level. A range includes both its
ends, so a truck that's at the fork at time 30 with 35 units tops up.

- A battery range goes from the lowest level to the highest at any time in the run. A row says nothing
  about a time and a level that this case's driver can't have together.
- If this case's driver can come to a truck that a row covers, that truck has a decision to make, and
  may take the row's action. A time starts a new run if joining would make a row cover one that has
  only one action, or whose fate is settled. Otherwise a time that has no rows doesn't end a run.
- A truck never gets two different decisions. If one more time would make the battery ranges of two
  different decisions overlap, it starts a new run, even though its list is the same.
- A variable of your own that's named `elapsed` isn't time, and never gets a range.

## Limits

**States.** `--max-states` limits the states on the road of all the report's sections added together. A
larger model gets exit code 2 and no report, and the message names the variable that had taken the most
different values. A deadline's section counts each pair of a state on the road and a time, up to the
deadline, that a trip can come to, so the message may name `elapsed`. Seconds cost no more than
minutes, but rounding each amount to five minutes makes for fewer pairs.

**Time and memory.** A million states take about 6 seconds and 1 GB for each policy. A million of a
deadline's pairs take about 7 seconds and 1.3 GB, however large the deadline is. The limit on states
doesn't bound memory, since outcomes take memory too, and so do the states where the trip is over. A
route of 600,000 states whose `drive` had 100 outcomes has taken 8 GB.

**Loops.** A loop stays slow where going round it many times pays for some driver. That may be the worst
case's driver, as with a rest that has both a rare risk and a rare tow home. The gain may be as small as
10^-11, or come only in states that the case's driver avoids. 20,000 states on a route of about 100
laps take some 10 seconds for each case, and at a million laps the sweeps run out. A loop that no driver
gains by, such as a rest with only a rare risk of stranding, costs little.

**Rows.** A row only keeps clear of the trucks that its own case's driver can come to. Where a truck's
fate is settled, the table is silent, and that driver takes just one of the open actions. A truck that
takes another may come to a row that isn't meant for it. Its fate is still settled, but the row's action
may be closed to it.

**Percentages.** Only the plainer slips are refused. A percentage that's scaled and then added to a
level, or rounded, looks like a share of a small amount. So `battery < 100 + 2 * 10%` is accepted, and
means 100.2 units, not 100 plus a fifth of the battery. Likewise `use ceil(2 * 10%)` uses 1 unit. Either
can make an unsafe claim pass, so multiply each percentage by what it's of. A good model can also be
refused, since a small percentage beside a share, as in `(battery - need) / need < 5%`, may be taken for
a level. Write `0.05` then, and not the `5% * 400` that the message suggests.

**Close calls.** Bounds have 18 decimal places. So a worst case that's on its threshold, or too near to
tell apart, is undecided unless its bounds come out exact.

**Numbers and expressions.** A number can be written with 18 decimal places, or 16 before a `%`,
counting any zeros at its end. Its numerator and denominator have to fit in 64 bits, and so do the
common denominator of an action's probabilities and the value of `--max-states`. An expression may have
5,000 operands, with its names written out, and about 200 levels of nesting. Beyond those, a model is
refused and never rounded.

## What's proved and what's tested

A rule that's *proved* holds for every model, and one that's *tested* has been tried on many. Each
section of the report comes from a *graph*, which is the states that a trip can come to and the moves
between them. The proofs are about building those graphs and judging them. Every rule below relies on
three jobs that are only tested.
- **Reading the model's text** is only tested. That includes which policy, deadline and wording a claim
  has, and the refusal of a percentage as a level.
- **Working out an expression** is only tested, and with it any condition, probability or amount.
- **Printing the report** is only tested. That includes its counts and its tables of decisions.

In the proofs, a *driver* makes the same choice whenever the truck is in the same state, which for a
deadline includes the time. A driver's true chances are the solution of the equations in
src/truth.stet. Two textbook results are taken for granted: those equations always have a solution, and
remembering the past or tossing coins can't beat the best case or the worst.

### Proved
- **Probabilities.** Each choice in the graph has all of its action's outcomes that can happen, with
  exactly their probabilities, and those add up to one. It's only tested that good models are
  accepted, and that an action is checked even if no driver may take it.
- **The graph.** It starts at the declared values, ends just where the model says, and elsewhere
  offers just the actions that are open and that the policy doesn't forbid. Each outcome leads to the
  state that its effects make. They happen in order, each as the table above says, and none after
  the truck is stranded or late.
- **Reserves.** Charging or setting the battery never rescues a truck that a `stranded when` line
  holds for just before.
- **Ranges.** In every state of the graph, the battery and each other variable are within their
  declared ranges.
- **Time.** A deadline's graph is that of the same route with a clock, which starts at 0. Each
  `spend` adds its amount, and makes the truck late exactly when that passes the deadline. A model
  with a deadline is never accepted without an `arrived` line and a `spend`.
- **A way to end.** If a model has an `arrived` line and gets a report, then from every state that a
  trip can come to, under each policy, some decisions and some luck lead to arrival or stranding.
  It's only tested that a refusal blames the right policy and shows a shortest trip.
- **The limit on states.** A model that gets a report has at most `--max-states` states on the road,
  and none of its states is left out. It's only tested that no smaller model is refused, that the
  report is the same under any limit that it fits, and that a refusal comes soon and names the right
  variable.
- **Arithmetic.** Each single sum, product, quotient, comparison, `floor` and `ceil` is exact.
- **Certain and avoidable.** Where stranding is found to be certain, every driver is stranded. Where
  it's avoidable, some driver runs no risk, and where it can't happen, no driver runs any.
- **Bounds.** A true chance that starts within its bounds stays within them through each sweep,
  however early the sweeps stop. Rounding them for the report only widens them. A bound that lags may
  be started again from the other one, and that's left to the audit below.
- **Verdicts.** A verdict comes from the worst case's bounds, for the claim's own policy and any
  deadline. On stranding, it's a pass exactly when the upper bound meets the threshold, and undecided
  exactly when only the lower one does. With a deadline, the two bounds change places. `safe >= 99%`
  means the same as `stranded <= 1%`, and with `<` or `>` a tie isn't enough.
- **The exit code.** Once a model has been checked, the exit code is 0 only if all its claims pass.
  The rest of what the codes mean is only tested.
- **Ranges of time.** Joining times into runs leaves each decision covered by a row that gives it, and
  adds no rows. It never gives one truck two different decisions, or gives one to a truck that has
  none to make, as long as the single times that it starts from are sorted and do neither. Making
  those single times is only tested, and that includes finding which trucks the driver comes to and
  which have a decision. It's also only tested that each run is as long, and each battery range as
  narrow, as it can be.

### Checked on every run
An audit, which is itself proved, checks the solver's answers. If it ever refused one, the command would
stop with exit code 101 and no report.
- No driver does better than the best case's bounds, or worse than the worst case's. That goes for
  both stranding and being on time.
- The driver that the solver picks for each case has a chance within that case's bounds. The audit
  looks at that driver's choices, and not at the table that's printed from them.
- So if a claim passes, no driver under its policy breaks the threshold, even one who watches the
  clock. If it fails, the worst case's driver does break it.

### Only tested
- The audit accepts the solver's answers on random graphs of up to 2,000 states. On those of up to 30,
  with odds as long as 10^18 to 1, the answers also agree with an exact solver's.
- The bounds close in, and the best case's driver arrives if any can be sure to. These are tried on
  random graphs of up to seven states.
- On random routes, a rest that doesn't pay doesn't keep the bounds apart. Starting a bound again never
  widens it, or moves the one that the decisions go by.
- The worst case's driver runs a risk wherever any can, and the best case's has a hope wherever any
  does, even if it's too small for the bounds to show.
- `spend` is refused wherever `use` would be, and changes no section or verdict on stranding.
- The printed verdicts, bounds and counts of states agree with exact chances, on random models with
  loops, policies and deadlines.
- A driver who follows a printed table has the chance that's shown, whatever they do where it's silent.
- A deadline's table has a row just where its driver comes to a decision that matters, and the truck may
  take that row's action.

## Working on the code

`stet prove --thorough` checks the proofs, and `stet test --thorough --scripts` runs the tests. NOTES.md
has the rules that a change has to keep.

In src/, declarations.stet reads a model, and checker.stet then does the rest for each section. It has
explorer.stet build the graph, solver.stet bound the chances and audit.stet check them. report.stet words
the findings. A module's tests are beside it, and src/scenes/ tries the whole command, with a file for
each subject. The scripts in test/ run the built program on large models.
