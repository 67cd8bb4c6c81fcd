// Words the findings for a planner.
import printf
import unicode
import ./bounds { Bounds }
import ./checker { Case, Findings, Study }
import ./decisions { Layout, Row, Run }
import ./mdp { Strategy, count_on_the_road }
import ./model { Claim, Model, Topic, Variable, battery_name }
import ./outlook { Outlook }
import ./time_runs
import ./verdict { Threshold, Verdict, judge }

const usual_digits = 6

pub fn render(findings: Findings, is_brief: Bool) -> Text {
  studies = findings.studies.map(study => study_section(findings.model, study, is_brief))
  (studies + [claims_section(findings)]).join("\n")
}

fn who(model: Model, topic: Topic) -> Text {
  policy = model.policies[topic.policy]
  if policy.name is some(name) { "who follow {name}" } else { "who choose freely" }
}

// The parts in which a section on stranding differs from one on a deadline.
data Phrasing {
  aim: Text = "",  // ends the heading
  fate: Str,
  outlook_counts: Text = "",
  warning: Str = "",  // on the best case
}

fn phrasing_of(study: Study) -> Phrasing {
  match study.topic.deadline {
    none => Phrasing {
      fate: "stranded",
      outlook_counts: outlook_table(study),
      warning: endless_warning(study),
    }
    some(deadline) => Phrasing { aim: ", to arrive within {deadline}", fate: "on time" }
  }
}

fn study_section(model: Model, study: Study, is_brief: Bool) -> Text {
  phrasing = phrasing_of(study)
  state_count = count_on_the_road(study.space.mdp.nodes)
  var body = section("States on the road: {state_count.with_commas()}", phrasing.outlook_counts)
  for case in Case.all {
    solution = study.solution(case)
    body += section(
      "{case.label} case: {solution.chance.rounded(usual_digits)} chance of being {phrasing.fate}",
      if is_brief { "" } else { decision_table(model, study, solution.strategy) },
    )
    if case == :best { body += phrasing.warning }
  }

  section("Drivers {who(model, study.topic)}{phrasing.aim}", body)
}

fn endless_warning(study: Study) -> Str {
  if not study.space.mdp.may_never_end(study.solution(:best).strategy) { return "" }
  "  Warning: this driver may never arrive, and a trip that never ends counts as safe.\n"
}

fn decision_table(model: Model, study: Study, strategy: Strategy) -> Text {
  timed = model.with_clock(study.topic.deadline)
  layout = Layout.of(timed)
  visits = decisions.visits(study.space, model.actions, layout, study.analysis.outlooks, strategy)
  if visits.all(visit => visit.action is none) { return "No decision makes a difference." }

  var headings = layout.situation.map(slot => timed.variables[slot].name)
  if layout.clock is some(slot) { headings.push(timed.variables[slot].name) }

  var lines: List<List<Text>> = [headings + [battery_name, "decision"]]
  for trucks in visits.chunks_by(visit => visit.situation[..]) {
    for run in time_runs.runs_for(trucks) {
      for row in run.rows { lines.push(cells_of(run, row, layout, timed.variables)) }
    }
  }

  unicode.format_table(lines, [])
}

fn cells_of(run: Run, row: Row, layout: Layout, variables: [Variable]) -> List<Text> {
  var cells = List<Text>()
  cells.reserve(variables.size + 1)
  for column, slot in layout.situation { cells.push(variables[slot].show(run.situation[column])) }
  if layout.clock is not none { cells.push("{run.times}") }
  cells.push("{row.levels}")
  cells.push(row.action)
  cells
}

// Leaves out the states in which the trip is already over.
fn outlook_table(study: Study) -> Text {
  var on_the_road = List<Outlook>()
  for at, node in study.space.mdp.nodes {
    if not node.choices.is_empty() { on_the_road.push(study.analysis.outlooks[at]) }
  }

  var rows = List<List<Text>>()
  for outlook in Outlook.all {
    rows.push([on_the_road.count(each => each == outlook).with_commas(), meaning(outlook)])
  }

  unicode.format_table(rows, [:right])
}

table meaning(outlook: Outlook) -> Str {
  :certain        => "where stranding is certain, whatever the driver does"
  :left_to_chance => "where it isn't certain, but no driver can rule it out"
  :avoidable      => "where it's avoidable, by the right decisions"
  :impossible     => "where it can't happen"
}

fn claims_section(findings: Findings) -> Text {
  claims = findings.model.claims
  if claims.is_empty() { return "The model makes no claims.\n" }

  tally = Verdict.all.map(verdict => {
    "{claims.count(each => findings.verdict_on(each) == verdict)} {verdict.name}"
  })

  section("Claims: {tally.join(", ")}", claims.map(each => claim_section(findings, each)).join(""))
}

fn claim_section(findings: Findings, asked: Claim) -> Text {
  study = findings.study_of(asked.topic)
  verdict = findings.verdict_on(asked)
  rows: List<List<Text>> = [
    ["claimed", "{asked.statement()}, for drivers {who(findings.model, asked.topic)}"],
    case_row("worst case", study.solution(:worst).chance, asked),
    case_row("best case", study.solution(:best).chance, asked),
  ]
  section(
    "{verdict.label}: {printf.replace_control_chars(asked.title)}",
    unicode.format_table(rows, []),
  )
}

fn case_row(name: Str, chance: Bounds, asked: Claim) -> List<Text> {
  shown = rounded_for(asked, chance)
  standing = match asked.verdict_given(shown) {
    :passed => "meets the threshold"
    :failed => "breaks the threshold"
    :undecided => "straddles the threshold"
  }

  [name, "{shown}, which {standing}"]
}

// Rounds the bounds outward, and keeps as many digits as it takes to see how they stand.
fn rounded_for(asked: Claim, chance: Bounds) -> Bounds {
  claim asked.verdict_given(result) == asked.verdict_given(chance)
  claim result.lower <= chance.lower and chance.upper <= result.upper

  for digits in usual_digits..18 {
    rounded = chance.rounded(digits)
    if asked.verdict_given(rounded) == asked.verdict_given(chance) { return rounded }
  }

  chance
}

fn section(heading: Str, body: Str) -> Text {
  var text = "{heading}\n"
  for line in body.lines() { text += "  {line}\n" }
  text
}
