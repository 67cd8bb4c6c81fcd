// Gathers decisions into runs of times that list the same ones.
import ./decisions { Row, Run, Snapshot, Span, Visit }
import ./fraction { Whole }
import ./levels { Levels }

// The runs for the trucks in one situation, which come in order of time. Joining is skipped where
// there's only one time, as there always is without a clock.
pub fn runs_for(trucks: [Visit]) -> List<Run> {
  if trucks.all(truck => truck.action is none) { return [] }
  if trucks[0].time == trucks[trucks.size - 1].time { return [decisions.run_of(trucks)] }
  merged(decisions.snapshots(trucks))
}

// Joins each time that has rows to the run before it, wherever it can.
pub fn merged(snapshots: [Snapshot]) -> List<Run> {
  // No decision is lost, and the table gets no longer.
  claim every snapshot in snapshots {
    snapshot.run.rows.size == 0 or is_covered(snapshot.run, result)
  }

  claim row_count(result) <= row_count(runs_of(snapshots))

  // A truck never gets two different decisions, from one run or from two.
  claim if are_clear(runs_of(snapshots)) { are_clear(result) }
  claim if are_in_order(runs_of(snapshots)) { are_in_order(result) }

  // A truck that has no decision to make never gets one.
  claim if are_in_order(runs_of(snapshots)) and spare_all(runs_of(snapshots), snapshots) {
    spare_all(result, snapshots)
  }

  // `silent` has the levels of the trucks that have no decision, from the start of the last run on.
  // A later time may widen that run's rows over any of them.
  var runs = List<Run>(), silent = Levels()
  for done, snapshot in snapshots {
    invariant row_count(runs) <= row_count(runs_of(snapshots[..done]))
    invariant if are_in_order(runs_of(snapshots)) {
      are_in_order(runs) and every run in runs {
        every at in done..snapshots.size { may_precede(run, snapshots[at].run) }
      }
    }

    invariant if are_in_order(runs_of(snapshots)) and runs.last() is some(last) {
      every at in 0..done {
        may_precede(snapshots[at].run, last) or is_noted(snapshots[at], silent)
      }
    }

    invariant if are_in_order(runs_of(snapshots)) and spare_all(runs_of(snapshots), snapshots) {
      spare_all(runs, snapshots)
    }

    silent.add_all(snapshot.silent_levels)
    if snapshot.run.rows.is_empty() { continue }
    if runs.last() is some(last) and joined(last, snapshot.run, silent) is some(longer) {
      runs[runs.size - 1] = longer
    } else {
      runs.push(snapshot.run)
      silent = Levels()
      silent.add_all(snapshot.silent_levels)
    }
  }

  runs
}

// It's none unless the two list the same decisions, and one list for both would still be clear and
// hold no silent level.
fn joined(earlier: Run, later: Run, silent: Levels) -> Run? {
  claim if result is some(run) { covers(run, earlier) and covers(run, later) }
  claim if result is some(run) { run.times == earlier.times.spanning(later.times) }
  claim if result is some(run) {
    every level: Whole {
      if silent.has(level) { misses(run.rows, level) }
    }
  }

  claim if result is some(run) and is_clear(earlier.rows) and is_clear(later.rows) {
    is_clear(run.rows)
  }

  if earlier.situation != later.situation or earlier.actions() != later.actions() { return none }

  rows = List.filled_by(earlier.rows.size, at => {
    Row {
      levels: earlier.rows[at].levels.spanning(later.rows[at].levels),
      action: earlier.rows[at].action,
    }
  })

  // The level at which the decision changes can move with the time. The wider ranges may then
  // overlap, and a driver who took the wrong row wouldn't have the chance that's shown.
  if has_conflict(rows) { return none }
  if rows.any(row => silent.has_any_between(row.levels.lowest, row.levels.highest)) { return none }

  Run { situation: earlier.situation, times: earlier.times.spanning(later.times), rows }
}

// Whether some level has two different decisions. Both ends of the ranges rise from row to row, so
// it's enough to compare neighbors.
fn has_conflict(rows: [Row]) -> Bool {
  claim if is_rising(rows) { result == not is_clear(rows) }

  for at in 1..rows.size {
    (below, above) = (rows[at - 1], rows[at])
    if below.action != above.action and below.levels.highest >= above.levels.lowest { return true }
  }

  false
}

spec fn runs_of(snapshots: [Snapshot]) -> [Run] { snapshots.map(snapshot => snapshot.run) }

spec fn row_count(runs: [Run]) -> Int { runs.sum(run => run.rows.size) }

spec fn is_covered(part: Run, runs: [Run]) -> Bool {
  any run in runs { covers(run, part) }
}

// The run gives each of the part's decisions, at all of that decision's times and levels.
spec fn covers(run: Run, part: Run) -> Bool {
  run.situation == part.situation
    and includes(run.times, part.times)
    and run.rows.size == part.rows.size
    and every at, row in part.rows {
      run.rows[at].action == row.action and includes(run.rows[at].levels, row.levels)
    }
}

spec fn includes(outer: Span, inner: Span) -> Bool {
  outer.lowest <= inner.lowest and inner.highest <= outer.highest
}

spec fn spare_all(runs: [Run], snapshots: [Snapshot]) -> Bool {
  every run in runs {
    every snapshot in snapshots { spares(run, snapshot) }
  }
}

// No row of the run covers one of the snapshot's silent levels.
spec fn spares(run: Run, snapshot: Snapshot) -> Bool {
  may_precede(run, snapshot.run)
    or may_precede(snapshot.run, run)
    or every level in snapshot.silent_levels { misses(run.rows, level) }
}

spec fn misses(rows: [Row], level: Int) -> Bool {
  every row in rows { level < row.levels.lowest or level > row.levels.highest }
}

spec fn is_noted(snapshot: Snapshot, silent: Levels) -> Bool {
  every level in snapshot.silent_levels { silent.has(level) }
}

spec fn are_clear(runs: [Run]) -> Bool {
  every run in runs { is_clear(run.rows) }
}

// No level is in two rows that give different decisions.
spec fn is_clear(rows: [Row]) -> Bool {
  is_rising(rows) and every j in 0..rows.size {
    every i in 0..j {
      rows[i].action == rows[j].action or rows[i].levels.highest < rows[j].levels.lowest
    }
  }
}

spec fn is_rising(rows: [Row]) -> Bool {
  every j in 0..rows.size {
    every i in 0..j {
      rows[i].levels.lowest <= rows[j].levels.lowest
        and rows[i].levels.highest <= rows[j].levels.highest
    }
  }
}

// A situation's runs come in order of time, and share no time.
spec fn are_in_order(runs: [Run]) -> Bool {
  every j in 0..runs.size {
    every i in 0..j { may_precede(runs[i], runs[j]) }
  }
}

spec fn may_precede(run: Run, later: Run) -> Bool {
  run.situation != later.situation or run.times.highest < later.times.lowest
}
