# Reviews

## 2027-01-08, at 7e5d080

One bug, which makes tables longer than they should be. I found no wrong chance, count or verdict.

### What I tried
- 4,000 random models with loops, policies, deadlines, negative ranges, actions that share a name and
  few sweeps. I compared their counts, bounds and verdicts with a separate floating-point solver's,
  and followed their printed rows as a driver would. That solver was too slow to finish 55 of them.
- The same models in the build from before ranges of time, with its 15,330 deadline tables joined by
  the rules in NOTES.md. 78 came out differently, all in models where two actions share a name.
- Deadlines of 0 and 2^63 - 1, a battery at the limits of 64 bits, Chinese and full-width text, a chain
  of 4,900 names, and exactly 3,000,000 states with the limit at that and one below.
- A model cut short at every byte, doubled, empty, behind a link and from a pipe, a report piped back
  in, and a full disk.

### Bug: times that list the same decision aren't joined if two actions share its name

    battery: 0..100 = 100
    var at: {depot, fork, port} = depot
    action go when at == depot { 50%: use 20, spend 20, at = fork; 50%: use 60, spend 30, at = fork }
    action drive when at == fork and battery >= 50 { 1: use 30, spend 10, at = port }
    action drive when at == fork and battery < 50 { 1: use 20, spend 15, at = port }
    action rest when at == fork { 1: spend 60 }
    arrived when at == port
    claim "On time": arrived within 50 >= 0%

The deadline's best case should have one row, `fork  20..30  40..80  drive`. The ticket and README.md
say that successive times that list the same decisions are printed once. NOTES.md lets actions share a
name, and says that each run is as long as it can be. No ranges overlap here. The program prints:

    at    elapsed  battery  decision
    fork  20       80       drive
    fork  30       40       drive

### For the owner to decide
I saw each of these. They look deliberate, but could hurt a user.

1. **A row can send a truck into a needless risk.** The best case here is the one row
   `fork  20..40  30..80  hill`. A truck with 30 at time 40 is late either way, and had no row before
   times were joined. Now it's told `hill`, which strands it one time in ten, where `flat` never
   does. README.md says that such a truck may take any action, but the table doesn't say which it is.

       battery: 0..100 = 100
       var at: {depot, fork, port} = depot
       action go when at == depot {
         40%: use 20, spend 20, at = fork; 20%: use 70, spend 20, at = fork
         20%: use 20, spend 40, at = fork; 20%: use 70, spend 40, at = fork
       }
       action hill when at == fork {
         90%: use 20, spend (if battery < 50 then 60 else 30), at = port
         10%: use 60, spend 30, at = port
       }
       action flat when at == fork { 1: use 10, spend 90, at = port }
       arrived when at == port
       claim "On time": arrived within 80 >= 0%

   A row can also name a forbidden action. Under `forbid hill when battery == 50`, a truck with 50 at
   time 25 got the row `20..30  30..70  hill`. Should a run end at such trucks?
2. **A slip with a percentage can pass an unsafe claim.** On a battery of 400, with
   `stranded when battery < 100 + 2 * 10%`, a truck that ends with 150 passes `safe >= 100%`. And
   `stranded <= 1`, with its `%` left out, passes a risk of 50%, though the report does show it as
   `<= 100%`. Should these be refused, or get a warning?
3. **A parked truck passes if the model has no `arrived` line.** With `wait { 1: nothing }` and a policy
   that forbids the only `drive`, `safe >= 100%` exits with 0. The report warns, but a script won't see
   that. Should it pass?
4. **The limit on states doesn't limit memory.** README.md gives 1.5 GB for a million states with a
   deadline. An eight-leg route whose `drive` has 100 outcomes (ten amounts of energy by ten times)
   took 7.9 GB for 598,471. With twelve legs I stopped it at 12 GB, and it hadn't been refused. Should
   outcomes count toward the limit?
5. **A claim that's exactly on its threshold may never be decided.** A risk of 1/3 is undecided for
   `stranded <= 1/3`. So is a risk of 10^-20 for `safe >= 100%`, though the graph shows that no driver
   can rule it out. Should that one fail?

The open question in NOTES.md, on overlapping battery ranges, affects 108 of the 15,330 tables.
