# Reviews

## 2027-01-08, at 7e5d080

One bug, which makes tables longer than they should be. I found no wrong chance, count or verdict.

### What I tried
- 4,000 random models with loops, policies, deadlines, negative ranges, actions that share a name and
  few sweeps. I compared their counts, bounds and verdicts with a separate floating-point solver's,
  and followed their printed rows as a driver would. That solver was too slow to finish 55 of them.
- The same models in the build from before ranges of time, with its 15,330 deadline tables joined by
  the rules in NOTES.md. 78 came out differently, all in models where two actions share a name.
- Deadlines of 0 and 2^63 - 1, a battery at the limits of 64 bits, Chinese and full-width text, a chain
  of 4,900 names, and exactly 3,000,000 states with the limit at that and one below.
- A model cut short at every byte, doubled, empty, behind a link and from a pipe, a report piped back
  in, and a full disk.

### Bug: times that list the same decision aren't joined if two actions share its name

    battery: 0..100 = 100
    var at: {depot, fork, port} = depot
    action go when at == depot { 50%: use 20, spend 20, at = fork; 50%: use 60, spend 30, at = fork }
    action drive when at == fork and battery >= 50 { 1: use 30, spend 10, at = port }
    action drive when at == fork and battery < 50 { 1: use 20, spend 15, at = port }
    action rest when at == fork { 1: spend 60 }
    arrived when at == port
    claim "On time": arrived within 50 >= 0%

The deadline's best case should have one row, `fork  20..30  40..80  drive`. The ticket and README.md
say that successive times that list the same decisions are printed once. NOTES.md lets actions share a
name, and says that each run is as long as it can be. No ranges overlap here. The program prints:

    at    elapsed  battery  decision
    fork  20       80       drive
    fork  30       40       drive

### For the owner to decide
I saw each of these. They look deliberate, but could hurt a user.

1. **A row can send a truck into a needless risk.** The best case here is the one row
   `fork  20..40  30..80  hill`. A truck with 30 at time 40 is late either way, and had no row before
   times were joined. Now it's told `hill`, which strands it one time in ten, where `flat` never
   does. README.md says that such a truck may take any action, but the table doesn't say which it is.

       battery: 0..100 = 100
       var at: {depot, fork, port} = depot
       action go when at == depot {
         40%: use 20, spend 20, at = fork; 20%: use 70, spend 20, at = fork
         20%: use 20, spend 40, at = fork; 20%: use 70, spend 40, at = fork
       }
       action hill when at == fork {
         90%: use 20, spend (if battery < 50 then 60 else 30), at = port
         10%: use 60, spend 30, at = port
       }
       action flat when at == fork { 1: use 10, spend 90, at = port }
       arrived when at == port
       claim "On time": arrived within 80 >= 0%

   A row can also name a forbidden action. Under `forbid hill when battery == 50`, a truck with 50 at
   time 25 got the row `20..30  30..70  hill`. Should a run end at such trucks?
2. **A slip with a percentage can pass an unsafe claim.** On a battery of 400, with
   `stranded when battery < 100 + 2 * 10%`, a truck that ends with 150 passes `safe >= 100%`. And
   `stranded <= 1`, with its `%` left out, passes a risk of 50%, though the report does show it as
   `<= 100%`. Should these be refused, or get a warning?
3. **A parked truck passes if the model has no `arrived` line.** With `wait { 1: nothing }` and a policy
   that forbids the only `drive`, `safe >= 100%` exits with 0. The report warns, but a script won't see
   that. Should it pass?
4. **The limit on states doesn't limit memory.** README.md gives 1.5 GB for a million states with a
   deadline. An eight-leg route whose `drive` has 100 outcomes (ten amounts of energy by ten times)
   took 7.9 GB for 598,471. With twelve legs I stopped it at 12 GB, and it hadn't been refused. Should
   outcomes count toward the limit?
5. **A claim that's exactly on its threshold may never be decided.** A risk of 1/3 is undecided for
   `stranded <= 1/3`. So is a risk of 10^-20 for `safe >= 100%`, though the graph shows that no driver
   can rule it out. Should that one fail?

The open question in NOTES.md, on overlapping battery ranges, affects 108 of the 15,330 tables.

## 2027-01-08, a second look, at f1ce52b

Two more bugs: a small model that takes ten minutes, and a good model that's refused. I found no wrong
chance or verdict. The code is as it was for the review above, so its bug and questions still stand.

### What I tried
- Routes that are hard on the solver: rare risks while waiting, turning back, a shuttle, waiting loops
  of 576 states in a model of 923,904, and road networks of up to 1,000 stops and 5,000 actions. The
  largest network took 47 seconds for 398,803 states.
- 6,000 random expressions, with few parentheses, line breaks, names and full-width text, against
  Python's exact fractions. All agreed, and so did their divisions by zero.
- 20,000 copies of the examples with a token or two changed, and 0, 1 or 50 sweeps. None panicked.
- Percentages beside shares, a reserve crossed within one outcome, and a deadline with no `spend`.
- Odd options, closed standard streams, a folder, a file name in GBK, and models in GBK and UTF-16.

### Bug 1: a rest with a rare risk turns half a second into ten minutes

    battery: 0..400 = 400
    var stop: 0..8 = 0
    var hour: 0..23 = 8
    let next = if hour == 23 then 0 else hour + 1
    action drive {
      60%: use 121, stop = stop + 1, hour = next
      39%: use 154, stop = stop + 1, hour = next
      1%: use 450
    }
    action plug when battery < 380 { 70%: charge 97, hour = next; 30%: use 3, hour = next }
    action rest { 99.99999%: hour = next; 0.00001%: use 450 }
    arrived when stop == 8

This should take seconds. It has 67,392 states, and resting never helps, so the best case is just the
eight legs' risk, 1 - 0.99^8 = 7.72553%. Without the `rest` line, the program prints the same best and
worst case in 0.4 seconds. README.md warns of loops that a truck goes round many times, but the best
driver never rests, and the worst case's 100% comes from the graph alone.

With `--brief` and the default limits, the program took **616 seconds**, and printed nothing until the
end. Its answer was right. With a risk ten times as large, 0.0001%, it took 121 seconds.

`--max-sweeps` is no way out: 1,000 sweeps give a best case of `0.239712% to 7.72554%`. Even the default
can run out. The same route with `var charger: {free, busy} = free` in place of the hour, `plug` only
when it's free, and this in place of `rest`, has 5,616 states:

    action wait { 50%: charger = free; 49.99999%: charger = busy; 0.00001%: use 450 }

It took 47 seconds to give a best case of `3.92105% to 7.72554%`.

### Bug 2: a share is refused as if it were a level

    battery: 0..400 = 400
    let need = 60
    action drive { 1: use need }
    stranded when (battery - need) / need < 5%

This should get a report. "Less than 5% to spare on the next leg" compares a share with a percentage.
NOTES.md allows that, and says that the refusal by size applies "unless that side is a share". The same
model is accepted with `0.05` or `10%` for `5%`. The program exits with 2, and prints:

    4:41: a percentage isn't a level. Say what it's a share of, as in `20% * 400`

Following that advice gives `< 5% * 400`, which is accepted, and means a margin of 2,000%. Shares of a
pack's usable part are refused too: `(battery - 20) / 380 < 1%` and `battery / 360 < 1%`.

### For the owner to decide
I saw each of these. They look deliberate, but could hurt a user.

1. **A truck can dip below its reserve and pass.** `stranded when` is looked at only after all of an
   outcome's effects, and neither README.md nor NOTES.md says so. This truck is down to 10 on a climb
   before the descent charges it, and the claim passes. With the reserve written as `battery: 40..400`,
   it fails with a risk of 100%. Should the condition be checked after each effect?

       battery: 0..400 = 400
       var at: {depot, port} = depot
       action drive { 1: use 390, charge 60, at = port }
       stranded when battery < 40
       arrived when at == port
       claim "Keeps its reserve": safe >= 100%

2. **A free wait hides the best road.** With roads that risk 30% and 2%, and `wait { 1: nothing }`, the
   best case is 0% and its one decision is `wait`. The 2% road is never named. The section warns, but
   under `safe >= 99%` the verdict says `best case 0%, which meets the threshold`, though no driver
   who sets out does. Should the best case be among the drivers who finish the trip?
3. **A deadline passes in a model that has no `spend`.** Add
   `claim "Slot" under top_up: arrived within 1 >= 99%` to examples/one-stop.truck, and Shanghai to
   Nanjing in one minute passes, with no warning. A deadline with no `arrived` line is refused. Should
   this be too?
