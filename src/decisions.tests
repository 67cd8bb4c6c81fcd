import ./checker { Case }
import ./declarations

// Each decision as (lowest, highest, action), for a truck that comes to a fork with 1 to 6 units.
fn at_fork(actions: Str, case: Case) -> List<(Int, Int, Text)> {
  model = declarations.parse(
    `var at: {yard, fork, home} = yard battery: 0..6 = 6 arrived when at == home `
      + "action leave when at == yard \{"
      + List.filled_by(6, used => "1/6: use {used}, at = fork;").join("")
      + "}{actions}"
  )
  study = checker.check(model, 100, 1000).studies[0]
  strategy = study.solution(case).strategy
  found = visits(study.space, model.actions, Layout.of(model), study.analysis.outlooks, strategy)
  snapshots(found)
    .flat_map(snapshot => snapshot.run.rows)
    .map(row => (row.levels.lowest, row.levels.highest, "{row.action}"))
}

test "neighboring levels share a row, and levels where nothing can change are left out" {
  actions = `action flat when at == fork { 1: use 2, at = home }`
    + `action hill when at == fork { 1: use 5, at = home }`
  expect at_fork(actions, :best) == [(2, 4, "flat")]
  expect at_fork(actions, :worst) == [(2, 4, "hill")]
}

test "a row doesn't span a level at which its action isn't open" {
  actions = `action flat when at == fork { 1: at = home }`
    + `action hill when at == fork and battery != 3 { 1: use 9 }`
  expect at_fork(actions, :worst) == [(1, 2, "hill"), (4, 6, "hill")]
}
