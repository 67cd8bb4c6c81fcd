import random { Rng }

// Takes each row as (time, lowest, highest, action).
fn shown(rows: [(Int, Int, Int, Int)]) -> List<Text> {
  listed = rows.map(((time, lowest, highest, action)) => {
    Decision { situation: [time], lowest, highest, action }
  })

  merged(by_time(listed))
    .flat_map(run => run.rows.map(row => "{run.times} {row.levels} {row.action}"))
}

test "the same decisions in another order end a run" {
  expect shown([(1, 2, 2, 0), (1, 8, 8, 1), (2, 2, 2, 1), (2, 8, 8, 0)])
    == ["1 2 0", "1 8 1", "2 2 1", "2 8 0"]
}

test "different decisions may have neighboring ranges, and an overlap starts a new run" {
  early = [(1, 1, 1, 0), (1, 4, 4, 1), (2, 3, 3, 0), (2, 6, 6, 1)]
  late = [(3, 4, 4, 0), (3, 7, 7, 1), (4, 5, 5, 0), (4, 9, 9, 1)]
  expect shown(early[..] + late) == ["1..2 1..3 0", "1..2 4..6 1", "3..4 4..5 0", "3..4 7..9 1"]
}

test "rows that give the same decision may overlap, and stay two rows" {
  expect shown([(1, 1, 1, 0), (1, 3, 3, 0), (2, 4, 4, 0), (2, 6, 6, 0), (3, 1, 6, 0)])
    == ["1..2 1..4 0", "1..2 3..6 0", "3 1..6 0"]
}

// Decisions at two places, whose lists often repeat from one time to the next, at other levels.
fn random_decisions(edit rng: Rng) -> List<Decision> {
  var listed = List<Decision>(), actions: List<Int> = [0, 1]
  for place in 0..2 {
    for time in 0..8 {
      if rng.below(4) == 0 { continue }
      if rng.below(4) == 0 {
        actions = List.filled_by(1 + rng.below(4), _ => rng.below(2))
      }

      var highest = -5
      for action in actions {
        lowest = highest + 1 + rng.below(6)
        highest = lowest + rng.below(3)
        listed.push(Decision { situation: [place, time], lowest, highest, action })
      }
    }
  }

  listed
}

// One line of a table, with the first and last of its times and of its levels.
data Line { place: Int, times: (Int, Int), levels: (Int, Int), action: Int }

// The lines that would replace the lists of several times. It's none if those lists differ, or if a
// line would contradict one of their decisions.
fn slow_run(lists: [[Decision]]) -> List<Line>? {
  keys = lists.map(list => list.map(each => (each.situation[0], each.action)))
  if keys.any(key => key != keys[0]) { return none }

  lines = List.filled_by(lists[0].size, at => {
    ends = lists.flat_map(list => [list[at].lowest, list[at].highest]).sorted()
    Line {
      place: lists[0][at].situation[0],
      times: (lists[0][at].situation[1], lists[lists.size - 1][at].situation[1]),
      levels: (ends[0], ends[ends.size - 1]),
      action: lists[0][at].action,
    }
  })

  for list in lists {
    for Decision { lowest, highest, action, .. } in list {
      for level in lowest..=highest {
        if lines.any(line => line.levels.0 <= level <= line.levels.1 and line.action != action) {
          return none
        }
      }
    }
  }

  lines
}

// Tries every length for the first run, from the longest down.
fn slow_table(lists: [[Decision]]) -> List<Line> {
  for size in reverse 1..lists.size + 1 {
    if slow_run(lists[..size]) is some(lines) { return lines + slow_table(lists[size..]) }
  }

  []
}

test "runs match a slow model's" {
  var saved_count = 0
  for seed in 0..500 {
    var rng = random.new(u64(seed))
    listed = random_decisions(edit rng)
    lines = merged(by_time(listed)).flat_map(run => run.rows.map(row => Line {
      place: run.situation[0],
      times: (run.times.lowest, run.times.highest),
      levels: (row.levels.lowest, row.levels.highest),
      action: row.action,
    }))

    expect lines == slow_table(listed.chunks_by(each => each.situation[..]))
    expect lines.size <= listed.size
    saved_count += listed.size - lines.size
  }

  expect saved_count >= 1000
}
