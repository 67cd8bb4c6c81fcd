// Gathers a deadline's decisions into runs of times that list the same ones.
import ./decisions { Visit }
import ./fraction { Whole }
import ./levels { Levels }

// It includes both its ends.
pub data Span { lowest: Whole, highest: Whole }

pub data Row { levels: Span, action: Str }

// What the driver does in one situation, at some successive times.
pub data Run {
  situation: List<Whole>,  // the values of the model's own variables, other than the battery
  times: Span,
  rows: List<Row>,  // from the lowest battery level up
}

// One situation at one time. Its run has no rows if every truck there is idle.
pub data Single { run: Run, idle_levels: List<Whole> }

Span is Shown {
  fn text(self) -> Text {
    if @lowest == @highest { "{@lowest}" } else { "{@lowest}..{@highest}" }
  }
}

// The clock has to be the last value in each situation.
pub fn by_time(visits: [Visit]) -> List<Single> {
  visits.chunks_by(visit => visit.situation[..]).map(same_time => {
    values = same_time[0].situation
    clock = values.size - 1
    Single {
      run: Run {
        situation: values[..clock],
        times: Span { lowest: values[clock], highest: values[clock] },
        rows: decisions.list(same_time).map(each => Row {
          levels: Span { lowest: each.lowest, highest: each.highest },
          action: each.action,
        }),
      },
      idle_levels: same_time.filter_map(visit => if visit.action is none {
        visit.level
      } else {
        none
      }),
    }
  })
}

// Joins each time that has rows to the run before it, wherever it can.
pub fn merged(singles: [Single]) -> List<Run> {
  // No decision is lost, and the table gets no longer.
  claim every single in singles { single.run.rows.size == 0 or is_covered(single.run, result) }
  claim row_count(result) <= row_count(runs_of(singles))

  // A truck never gets two different decisions, from one run or from two.
  claim if are_clear(runs_of(singles)) { are_clear(result) }
  claim if are_in_order(runs_of(singles)) { are_in_order(result) }

  // A truck that has no decision to make never gets one.
  claim if are_in_order(runs_of(singles)) and spare_all(runs_of(singles), singles) {
    spare_all(result, singles)
  }

  // `idle` has the levels of the idle trucks from the start of the last run on. A later time may
  // widen that run's rows over any of them.
  var runs = List<Run>(), idle = Levels()
  for done, single in singles {
    invariant row_count(runs) <= row_count(runs_of(singles[..done]))
    invariant if are_in_order(runs_of(singles)) {
      are_in_order(runs) and every run in runs {
        every at in done..singles.size { may_precede(run, singles[at].run) }
      }
    }

    invariant if are_in_order(runs_of(singles)) and runs.last() is some(last) {
      every at in 0..done {
        may_precede(singles[at].run, last) or is_noted(singles[at], idle)
      }
    }

    invariant if are_in_order(runs_of(singles)) and spare_all(runs_of(singles), singles) {
      spare_all(runs, singles)
    }

    idle.add_all(single.idle_levels)
    if single.run.rows.is_empty() { continue }
    if runs.last() is some(last) and last.joined(single.run, idle) is some(longer) {
      runs[runs.size - 1] = longer
    } else {
      runs.push(single.run)
      idle = Levels()
      idle.add_all(single.idle_levels)
    }
  }

  runs
}

// It's none unless the two list the same decisions, and one list for both would still be clear and
// hold no idle level.
fn Run.joined(self, later: Run, idle: Levels) -> Run? {
  claim if result is some(run) { covers(run, self) and covers(run, later) }
  claim if result is some(run) { run.times == @times.spanning(later.times) }
  claim if result is some(run) {
    every level: Whole {
      if idle.has(level) { misses(run.rows, level) }
    }
  }

  claim if result is some(run) and is_clear(@rows) and is_clear(later.rows) { is_clear(run.rows) }

  if @situation != later.situation or @actions() != later.actions() { return none }

  rows = List.filled_by(@rows.size, at => {
    Row { levels: @rows[at].levels.spanning(later.rows[at].levels), action: @rows[at].action }
  })

  // The level at which the decision changes can move with the time. The wider ranges may then
  // overlap, and a driver who took the wrong row wouldn't have the chance that's shown.
  if has_conflict(rows) { return none }
  if rows.any(row => idle.has_any_between(row.levels.lowest, row.levels.highest)) { return none }

  Run { situation: @situation, times: @times.spanning(later.times), rows }
}

fn Run.actions(self) -> List<Str> { @rows.map(row => row.action) }

fn Span.spanning(self, other: Span) -> Span {
  Span { lowest: min(@lowest, other.lowest), highest: max(@highest, other.highest) }
}

// Whether some level has two different decisions. Both ends of the ranges rise from row to row, so
// it's enough to compare neighbors.
fn has_conflict(rows: [Row]) -> Bool {
  claim if is_rising(rows) { result == not is_clear(rows) }

  for at in 1..rows.size {
    (below, above) = (rows[at - 1], rows[at])
    if below.action != above.action and below.levels.highest >= above.levels.lowest { return true }
  }

  false
}

spec fn runs_of(singles: [Single]) -> [Run] { singles.map(single => single.run) }

spec fn row_count(runs: [Run]) -> Int { runs.sum(run => run.rows.size) }

spec fn is_covered(single: Run, runs: [Run]) -> Bool {
  any run in runs { covers(run, single) }
}

// The run gives each of the part's decisions, at all of that decision's times and levels.
spec fn covers(run: Run, part: Run) -> Bool {
  run.situation == part.situation
    and includes(run.times, part.times)
    and run.rows.size == part.rows.size
    and every at, row in part.rows {
      run.rows[at].action == row.action and includes(run.rows[at].levels, row.levels)
    }
}

spec fn includes(outer: Span, inner: Span) -> Bool {
  outer.lowest <= inner.lowest and inner.highest <= outer.highest
}

spec fn spare_all(runs: [Run], singles: [Single]) -> Bool {
  every run in runs {
    every single in singles { spares(run, single) }
  }
}

// No row of the run covers one of the single's idle trucks.
spec fn spares(run: Run, single: Single) -> Bool {
  may_precede(run, single.run)
    or may_precede(single.run, run)
    or every level in single.idle_levels { misses(run.rows, level) }
}

spec fn misses(rows: [Row], level: Int) -> Bool {
  every row in rows { level < row.levels.lowest or level > row.levels.highest }
}

spec fn is_noted(single: Single, idle: Levels) -> Bool {
  every level in single.idle_levels { idle.has(level) }
}

spec fn are_clear(runs: [Run]) -> Bool {
  every run in runs { is_clear(run.rows) }
}

// No level is in two rows that give different decisions.
spec fn is_clear(rows: [Row]) -> Bool {
  is_rising(rows) and every j in 0..rows.size {
    every i in 0..j {
      rows[i].action == rows[j].action or rows[i].levels.highest < rows[j].levels.lowest
    }
  }
}

spec fn is_rising(rows: [Row]) -> Bool {
  every j in 0..rows.size {
    every i in 0..j {
      rows[i].levels.lowest <= rows[j].levels.lowest
        and rows[i].levels.highest <= rows[j].levels.highest
    }
  }
}

// A situation's runs come in order of time, and share no time.
spec fn are_in_order(runs: [Run]) -> Bool {
  every j in 0..runs.size {
    every i in 0..j { may_precede(runs[i], runs[j]) }
  }
}

spec fn may_precede(run: Run, later: Run) -> Bool {
  run.situation != later.situation or run.times.highest < later.times.lowest
}
