// Words the findings for a planner.
import printf
import unicode
import ./bounds { Bounds }
import ./checker { Findings, Study }
import ./model { Claim }
import ./outlook { Outlook }
import ./verdict { Threshold, Verdict, judge }

const usual_digits = 6

pub fn render(findings: Findings) -> Text {
  [study_section(findings.study), claims_section(findings)].join("\n")
}

fn study_section(study: Study) -> Text {
  chances = unicode.format_table(
    [
      ["best case", "{study.analysis.best.risk.rounded(usual_digits)}"],
      ["worst case", "{study.analysis.worst.risk.rounded(usual_digits)}"],
    ],
    [],
  )
  section(
    "Drivers who choose freely",
    outlook_section(study) + section("Chance of being stranded", chances),
  )
}

// Leaves out the states in which the trip is already over.
fn outlook_section(study: Study) -> Text {
  var on_the_road = List<Outlook>()
  for at, node in study.space.mdp.nodes {
    if not node.choices.is_empty() { on_the_road.push(study.analysis.outlooks[at]) }
  }

  var rows = List<List<Text>>()
  for outlook in Outlook.all {
    rows.push([on_the_road.count(each => each == outlook).with_commas(), meaning(outlook)])
  }

  section("States on the road: {on_the_road.size.with_commas()}", unicode.format_table(rows, [
    :right,
  ]))
}

table meaning(outlook: Outlook) -> Str {
  :certain    => "where stranding is certain, whatever the driver does"
  :at_risk    => "where it isn't certain, but no driver can rule it out"
  :avoidable  => "where it's avoidable, by the right decisions"
  :impossible => "where it can't happen"
}

fn claims_section(findings: Findings) -> Text {
  claims = findings.model.claims
  if claims.is_empty() { return "The model makes no claims.\n" }

  tally = Verdict.all.map(verdict => {
    "{claims.count(each => findings.verdict_on(each) == verdict)} {verdict.name}"
  })

  section("Claims: {tally.join(", ")}", claims.map(each => claim_section(findings, each)).join(""))
}

fn claim_section(findings: Findings, asked: Claim) -> Text {
  analysis = findings.study.analysis
  verdict = findings.verdict_on(asked)
  rows: List<List<Text>> = [
    ["claimed", "{asked.threshold}"],
    case_row("worst case", analysis.worst.risk, asked.threshold),
    case_row("best case", analysis.best.risk, asked.threshold),
  ]
  section(
    "{verdict.label}: {printf.replace_control_chars(asked.title)}",
    unicode.format_table(rows, []),
  )
}

fn case_row(name: Str, risk: Bounds, threshold: Threshold) -> List<Text> {
  shown = rounded_beside(threshold, risk)
  standing = match judge(shown, threshold) {
    :passed => "meets the threshold"
    :failed => "breaks the threshold"
    :undecided => "straddles the threshold"
  }

  [name, "{shown}, which {standing}"]
}

// Rounds the bounds outward, and keeps as many digits as it takes to see how they stand.
fn rounded_beside(threshold: Threshold, risk: Bounds) -> Bounds {
  claim judge(result, threshold) == judge(risk, threshold)
  claim result.lower <= risk.lower and risk.upper <= result.upper

  for digits in usual_digits..18 {
    rounded = risk.rounded(digits)
    if judge(rounded, threshold) == judge(risk, threshold) { return rounded }
  }

  risk
}

fn section(heading: Str, body: Str) -> Text {
  var text = "{heading}\n"
  for line in body.lines() { text += "  {line}\n" }
  text
}
