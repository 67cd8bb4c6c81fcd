// Words the findings for a planner.
import printf
import unicode
import ./audit { Solution }
import ./bounds { Bounds }
import ./checker { Findings, Study }
import ./decisions { Decision }
import ./mdp { Strategy }
import ./model { Claim, Model, Policy, battery_name }
import ./outlook { Outlook }
import ./verdict { Threshold, Verdict, judge }

const usual_digits = 6

pub fn render(findings: Findings, is_brief: Bool) -> Text {
  studies = findings.studies.map(study => study_section(findings.model, study, is_brief))
  (studies + [claims_section(findings)]).join("\n")
}

fn who(policy: Policy) -> Text {
  if policy.name is some(name) { "who follow {name}" } else { "who choose freely" }
}

fn study_section(model: Model, study: Study, is_brief: Bool) -> Text {
  best = case_section("Best", study.analysis.best, model, study, is_brief)
  worst = case_section("Worst", study.analysis.worst, model, study, is_brief)
  warning = if study.space.mdp.may_never_end(study.analysis.best.strategy) {
    "  Warning: this driver may never arrive, and a trip that never ends counts as safe.\n"
  } else {
    ""
  }

  section("Drivers {who(study.policy)}", "{outlook_section(study)}{best}{warning}{worst}")
}

fn case_section(name: Str, solution: Solution, model: Model, study: Study, is_brief: Bool) -> Text {
  section(
    "{name} case: {solution.chance.rounded(usual_digits)} chance of being stranded",
    if is_brief { "" } else { decision_table(model, study, solution.strategy) },
  )
}

fn decision_table(model: Model, study: Study, strategy: Strategy) -> Text {
  battery = model.slot_of(battery_name) else panic("a model without a battery is refused")
  listed = decisions.list(study.space, battery, study.analysis.outlooks, strategy)
  if listed.is_empty() { return "No decision makes a difference." }

  others = model.variables[..battery] + model.variables[battery + 1..]
  var rows: List<List<Text>> = [others.map(variable => variable.name) + [battery_name, "decision"]]
  for Decision { situation, lowest, highest, action } in listed {
    levels = if lowest == highest { "{lowest}" } else { "{lowest}..{highest}" }
    cells = List.filled_by(others.size, column => others[column].show(situation[column]))
    rows.push(cells + [levels, model.actions[action].name])
  }

  unicode.format_table(rows, [])
}

// Leaves out the states in which the trip is already over.
fn outlook_section(study: Study) -> Text {
  var on_the_road = List<Outlook>()
  for at, node in study.space.mdp.nodes {
    if not node.choices.is_empty() { on_the_road.push(study.analysis.outlooks[at]) }
  }

  var rows = List<List<Text>>()
  for outlook in Outlook.all {
    rows.push([on_the_road.count(each => each == outlook).with_commas(), meaning(outlook)])
  }

  section("States on the road: {on_the_road.size.with_commas()}", unicode.format_table(rows, [
    :right,
  ]))
}

table meaning(outlook: Outlook) -> Str {
  :certain    => "where stranding is certain, whatever the driver does"
  :at_risk    => "where it isn't certain, but no driver can rule it out"
  :avoidable  => "where it's avoidable, by the right decisions"
  :impossible => "where it can't happen"
}

fn claims_section(findings: Findings) -> Text {
  claims = findings.model.claims
  if claims.is_empty() { return "The model makes no claims.\n" }

  tally = Verdict.all.map(verdict => {
    "{claims.count(each => findings.verdict_on(each) == verdict)} {verdict.name}"
  })

  section("Claims: {tally.join(", ")}", claims.map(each => claim_section(findings, each)).join(""))
}

fn claim_section(findings: Findings, asked: Claim) -> Text {
  Study { policy, analysis, .. } = findings.studies[asked.policy]
  verdict = findings.verdict_on(asked)
  rows: List<List<Text>> = [
    ["claimed", "{asked.threshold}, for drivers {who(policy)}"],
    case_row("worst case", analysis.worst.chance, asked.threshold),
    case_row("best case", analysis.best.chance, asked.threshold),
  ]
  section(
    "{verdict.label}: {printf.replace_control_chars(asked.title)}",
    unicode.format_table(rows, []),
  )
}

fn case_row(name: Str, risk: Bounds, threshold: Threshold) -> List<Text> {
  shown = rounded_beside(threshold, risk)
  standing = match judge(shown, threshold) {
    :passed => "meets the threshold"
    :failed => "breaks the threshold"
    :undecided => "straddles the threshold"
  }

  [name, "{shown}, which {standing}"]
}

// Rounds the bounds outward, and keeps as many digits as it takes to see how they stand.
fn rounded_beside(threshold: Threshold, risk: Bounds) -> Bounds {
  claim judge(result, threshold) == judge(risk, threshold)
  claim result.lower <= risk.lower and risk.upper <= result.upper

  for digits in usual_digits..18 {
    rounded = risk.rounded(digits)
    if judge(rounded, threshold) == judge(risk, threshold) { return rounded }
  }

  risk
}

fn section(heading: Str, body: Str) -> Text {
  var text = "{heading}\n"
  for line in body.lines() { text += "  {line}\n" }
  text
}
