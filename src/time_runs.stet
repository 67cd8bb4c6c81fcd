// Gathers a deadline's decisions into runs of times that list the same ones.
import ./decisions { Decision }
import ./fraction { Whole }

// It includes both its ends.
pub data Span { lowest: Whole, highest: Whole }

pub data Row { levels: Span, action: Size }

// What the driver does in one situation, at some successive times.
pub data Run {
  situation: List<Whole>,  // the values of the model's own variables, other than the battery
  times: Span,
  rows: List<Row>,  // from the lowest battery level up
}

Span is Shown {
  fn text(self) -> Text {
    if @lowest == @highest { "{@lowest}" } else { "{@lowest}..{@highest}" }
  }
}

// Makes a run for each single time. The clock has to be the last value in each situation.
pub fn by_time(listed: [Decision]) -> List<Run> {
  listed.chunks_by(decision => decision.situation[..]).map(same_time => {
    values = same_time[0].situation
    clock = values.size - 1
    Run {
      situation: values[..clock],
      times: Span { lowest: values[clock], highest: values[clock] },
      rows: same_time.map(each => Row {
        levels: Span { lowest: each.lowest, highest: each.highest },
        action: each.action,
      }),
    }
  })
}

// Joins each time to the run before it, wherever it can.
pub fn merged(singles: [Run]) -> List<Run> {
  // No decision is lost, and the table gets no longer.
  claim every single in singles { is_covered(single, result) }
  claim row_count(result) <= row_count(singles)

  // A truck never gets two different decisions, from one run or from two.
  claim if are_clear(singles) { are_clear(result) }
  claim if are_in_order(singles) { are_in_order(result) }

  var runs = List<Run>()
  for done, single in singles {
    invariant row_count(runs) <= row_count(singles[..done])
    invariant if are_in_order(singles) {
      are_in_order(runs) and every run in runs {
        every at in done..singles.size { may_precede(run, singles[at]) }
      }
    }

    if runs.last() is some(last) and last.joined(single) is some(longer) {
      runs[runs.size - 1] = longer
    } else {
      runs.push(single)
    }
  }

  runs
}

// It's none unless the two list the same decisions, and one list for both would still be clear.
fn Run.joined(self, later: Run) -> Run? {
  claim if result is some(run) { covers(run, self) and covers(run, later) }
  claim if result is some(run) { run.times == @times.spanning(later.times) }
  claim if result is some(run) and is_clear(@rows) and is_clear(later.rows) { is_clear(run.rows) }

  if @situation != later.situation or @actions() != later.actions() { return none }

  rows = List.filled_by(@rows.size, at => {
    Row { levels: @rows[at].levels.spanning(later.rows[at].levels), action: @rows[at].action }
  })

  // The level at which the decision changes can move with the time. The wider ranges may then
  // overlap, and a driver who took the wrong row wouldn't have the chance that's shown.
  if has_conflict(rows) { return none }

  Run { situation: @situation, times: @times.spanning(later.times), rows }
}

fn Run.actions(self) -> List<Size> { @rows.map(row => row.action) }

fn Span.spanning(self, other: Span) -> Span {
  Span { lowest: min(@lowest, other.lowest), highest: max(@highest, other.highest) }
}

// Whether some level has two different decisions. Both ends of the ranges rise from row to row, so
// it's enough to compare neighbors.
fn has_conflict(rows: [Row]) -> Bool {
  claim if is_rising(rows) { result == not is_clear(rows) }

  for at in 1..rows.size {
    (below, above) = (rows[at - 1], rows[at])
    if below.action != above.action and below.levels.highest >= above.levels.lowest { return true }
  }

  false
}

spec fn row_count(runs: [Run]) -> Int { runs.sum(run => run.rows.size) }

spec fn is_covered(single: Run, runs: [Run]) -> Bool {
  any run in runs { covers(run, single) }
}

// The run gives each of the part's decisions, at all of that decision's times and levels.
spec fn covers(run: Run, part: Run) -> Bool {
  run.situation == part.situation
    and includes(run.times, part.times)
    and run.rows.size == part.rows.size
    and every at, row in part.rows {
      run.rows[at].action == row.action and includes(run.rows[at].levels, row.levels)
    }
}

spec fn includes(outer: Span, inner: Span) -> Bool {
  outer.lowest <= inner.lowest and inner.highest <= outer.highest
}

spec fn are_clear(runs: [Run]) -> Bool {
  every run in runs { is_clear(run.rows) }
}

// No level is in two rows that give different decisions.
spec fn is_clear(rows: [Row]) -> Bool {
  is_rising(rows) and every j in 0..rows.size {
    every i in 0..j {
      rows[i].action == rows[j].action or rows[i].levels.highest < rows[j].levels.lowest
    }
  }
}

spec fn is_rising(rows: [Row]) -> Bool {
  every j in 0..rows.size {
    every i in 0..j {
      rows[i].levels.lowest <= rows[j].levels.lowest
        and rows[i].levels.highest <= rows[j].levels.highest
    }
  }
}

// A situation's runs come in order of time, and share no time.
spec fn are_in_order(runs: [Run]) -> Bool {
  every j in 0..runs.size {
    every i in 0..j { may_precede(runs[i], runs[j]) }
  }
}

spec fn may_precede(run: Run, later: Run) -> Bool {
  run.situation != later.situation or run.times.highest < later.times.lowest
}
