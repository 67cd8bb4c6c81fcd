// Gathers a deadline's decisions into runs of times that list the same ones.
import ./decisions { Decision }
import ./fraction { Whole }

// It includes both its ends.
pub data Span { lowest: Whole, highest: Whole }

pub data Row { levels: Span, action: Size }

// What the driver does in one situation, at some successive times.
pub data Run {
  situation: List<Whole>,  // the values of the model's own variables, other than the battery
  times: Span,
  rows: List<Row>,  // from the lowest battery level up
}

Span is Shown {
  fn text(self) -> Text {
    if @lowest == @highest { "{@lowest}" } else { "{@lowest}..{@highest}" }
  }
}

// Makes a run for each single time. The clock has to be the last value in each situation.
pub fn by_time(listed: [Decision]) -> List<Run> {
  listed.chunks_by(decision => decision.situation[..]).map(same_time => {
    values = same_time[0].situation
    clock = values.size - 1
    Run {
      situation: values[..clock],
      times: Span { lowest: values[clock], highest: values[clock] },
      rows: same_time.map(each => Row {
        levels: Span { lowest: each.lowest, highest: each.highest },
        action: each.action,
      }),
    }
  })
}

// Joins each time to the run before it, wherever it can.
pub fn merged(singles: [Run]) -> List<Run> {
  var runs = List<Run>()
  for single in singles {
    if runs.last() is some(last) and last.joined(single) is some(longer) {
      runs[runs.size - 1] = longer
    } else {
      runs.push(single)
    }
  }

  runs
}

// It's none unless the two list the same decisions, and one list for both would still be clear.
fn Run.joined(self, later: Run) -> Run? {
  if @situation != later.situation or @actions() != later.actions() { return none }

  rows = List.filled_by(@rows.size, at => {
    Row { levels: @rows[at].levels.spanning(later.rows[at].levels), action: @rows[at].action }
  })

  // The level at which the decision changes can move with the time. The wider ranges may then
  // overlap, and a driver who took the wrong row wouldn't have the chance that's shown.
  if has_conflict(rows) { return none }

  Run { situation: @situation, times: @times.spanning(later.times), rows }
}

fn Run.actions(self) -> List<Size> { @rows.map(row => row.action) }

fn Span.spanning(self, other: Span) -> Span {
  Span { lowest: min(@lowest, other.lowest), highest: max(@highest, other.highest) }
}

// Whether some level has two different decisions. Both ends of the ranges rise from row to row, so
// it's enough to compare neighbors.
fn has_conflict(rows: [Row]) -> Bool {
  for at in 1..rows.size {
    (below, above) = (rows[at - 1], rows[at])
    if below.action != above.action and below.levels.highest >= above.levels.lowest { return true }
  }

  false
}
