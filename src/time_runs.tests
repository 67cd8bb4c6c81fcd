import random { Rng }
import ./decisions { Visit, snapshots }

const names: [Str; 2] = ["0", "1"]

// Takes each span of trucks as (time, lowest, highest, action), with no action for those that have
// no decision.
fn shown(spans: [(Int, Int, Int, Size?)]) -> List<Text> {
  visits = spans.flat_map(((time, lowest, highest, action)) => {
    List.filled_by(highest - lowest + 1, i => Visit {
      situation: [],
      time,
      level: lowest + i,
      action: action.map(at => names[at]),
    })
  })

  runs_for(visits).flat_map(run => run.rows.map(row => "{run.times} {row.levels} {row.action}"))
}

test "the same decisions in another order end a run" {
  expect shown([(1, 2, 2, 0), (1, 8, 8, 1), (2, 2, 2, 1), (2, 8, 8, 0)])
    == ["1 2 0", "1 8 1", "2 2 1", "2 8 0"]
}

test "different decisions may have neighboring ranges, and an overlap starts a new run" {
  expect shown([
    (1, 1, 1, 0),
    (1, 4, 4, 1),
    (2, 3, 3, 0),
    (2, 6, 6, 1),
    (3, 4, 4, 0),
    (3, 7, 7, 1),
    (4, 5, 5, 0),
    (4, 9, 9, 1),
  ]) == ["1..2 1..3 0", "1..2 4..6 1", "3..4 4..5 0", "3..4 7..9 1"]
}

test "rows that give the same decision don't grow over a truck between them that has none" {
  expect shown([
    (1, 1, 1, 0),
    (1, 2, 2, none),
    (1, 3, 3, 0),
    (2, 4, 4, 0),
    (2, 5, 5, none),
    (2, 6, 6, 0),
  ]) == ["1 1 0", "1 3 0", "2 4 0", "2 6 0"]
}

test "a truck with no decision ends a run once a row would reach it, and means nothing to the next run" {
  expect shown([
    (1, 4, 4, 0),
    (2, 1, 1, none),
    (2, 7, 7, none),
    (3, 2, 6, 0),
    (4, 7, 7, 0),
    (5, 1, 1, 0),
  ]) == ["1..3 2..6 0", "4..5 1..7 0"]
}

// Trucks at two places, whose decisions often repeat from one time to the next, at other levels.
fn random_visits(edit rng: Rng) -> List<Visit> {
  var visits = List<Visit>(), actions: List<Int> = [0, 1]
  for place in 0..2 {
    for time in 0..8 {
      has_rows = rng.below(4) > 0
      if rng.below(4) == 0 {
        actions = List.filled_by(1 + rng.below(4), _ => rng.below(2))
      }

      var level = -5
      for action in actions {
        level += rng.below(6)
        if rng.below(4) == 0 {
          level += 1
          visits.push(Visit { situation: [place], time, level, action: none })
        }

        if not has_rows { continue }
        for _ in 0..=rng.below(3) {
          level += 1
          visits.push(Visit { situation: [place], time, level, action: names[action] })
        }
      }
    }
  }

  visits
}

// One line of a table, with the first and last of its times and of its levels.
data Line { place: Int, times: (Int, Int), levels: (Int, Int), action: Str }

// The lines that no time shares with another: one for each stretch of levels that has one decision.
fn slow_lines(visits: [Visit]) -> List<Line> {
  visits.chunks_by(visit => (visit.situation[0], visit.time, visit.action)).filter_map(alike => {
    (first, last) = (alike[0], alike[alike.size - 1])
    Line {
      place: first.situation[0],
      times: (first.time, first.time),
      levels: (first.level, last.level),
      action: try first.action,
    }
  })
}

// The lines that would replace the lists of several times. It's none if those lists differ, or if a
// line would cover a truck that has another decision, or none.
fn slow_run(lists: [[Line]], visits: [Visit]) -> List<Line>? {
  keys = lists.map(list => list.map(line => (line.place, line.action)))
  if keys.any(key => key != keys[0]) { return none }

  lines = List.filled_by(lists[0].size, at => {
    ends = lists.flat_map(list => [list[at].levels.0, list[at].levels.1]).sorted()
    Line {
      ..lists[0][at],
      times: (lists[0][at].times.0, lists[lists.size - 1][at].times.1),
      levels: (ends[0], ends[ends.size - 1]),
    }
  })

  for Visit { situation, time, level, action } in visits {
    for line in lines {
      is_covered = line.place == situation[0]
        and line.times.0 <= time <= line.times.1
        and line.levels.0 <= level <= line.levels.1
      if is_covered and action != line.action { return none }
    }
  }

  lines
}

// Tries every length for the first run, from the longest down.
fn slow_table(lists: [[Line]], visits: [Visit]) -> List<Line> {
  for size in reverse 1..lists.size + 1 {
    if slow_run(lists[..size], visits) is some(lines) {
      return lines + slow_table(lists[size..], visits)
    }
  }

  []
}

test "runs match a slow model's" {
  var saved_count = 0
  for seed in 0..500 {
    var rng = random.new(u64(seed))
    visits = random_visits(edit rng)
    listed = slow_lines(visits)
    var runs = List<Run>()
    for trucks in visits.chunks_by(visit => visit.situation[0]) { runs += runs_for(trucks) }
    expect runs == merged(snapshots(visits))

    lines = runs.flat_map(run => run.rows.map(row => Line {
      place: run.situation[0],
      times: (run.times.lowest, run.times.highest),
      levels: (row.levels.lowest, row.levels.highest),
      action: row.action,
    }))

    expect lines == slow_table(listed.chunks_by(line => (line.place, line.times)), visits)
    expect lines.size <= listed.size
    saved_count += listed.size - lines.size
  }

  expect saved_count >= 1000
}
