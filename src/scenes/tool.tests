// Runs the real main on a simulated machine, for the tests in this folder. Each of those files has
// one subject.
import server/scenarios { CommandResult, run_command }
import ../main

const saved_reports = embed "reports/"

// A third of the trips strand in the end, which iteration can only close in on.
pub const circuit = """
  battery: 0..1 = 1
  var at: \{yard, road, home} = yard
  action leave when at == yard \{ 1: at = road }
  action drive when at == road \{ 10%: use 2; 20%: at = home; 70%: at = yard }
  arrived when at == home

  """

// Gives the command a model on its standard input.
pub fn run_on(model: Str, options: Str = "") -> CommandResult {
  var ended = CommandResult {}
  scenarios.run(main.main, autostart: false, () => {
    ended = run_command("- {options}", input: model)
  })

  ended
}

// The message for a model that has to be refused, with no report.
pub fn refusal_of(model: Str, options: Str = "") -> Text {
  ended = run_on(model, options)
  expect ended.exit_code == 2 and ended.stdout == ""
  ended.stderr
}

// The report on a model. All of it has to be as in reports/NAME.txt, so a test need only show the
// part that it's about.
pub fn checked_report(name: Str, model: Str, exit_code: Int = 0, options: Str = "") -> Text {
  ended = run_on(model, options)
  expect ended == CommandResult { exit_code, stdout: saved_report(name) }
  ended.stdout
}

pub fn saved_report(name: Str) -> Text {
  (_, bytes) = saved_reports.first_where(((file, _)) => file == "{name}.txt")
    else panic("there's no reports/{name}.txt")
  bytes.utf8_lossy()
}

// A line of a report and those that are indented below it. Each heading is a part of its line, and
// is looked for below the one before.
pub fn excerpt(report: Str, headings: [Str]) -> Text {
  heading = headings.first() else return report
  lines = report.lines()
  top = lines.find_where(line => line.contains(heading)) else return ""
  indent = lines[top].size - lines[top].trim_start().size
  below = lines[top + 1..]
  size = below.find_where(line => not line.starts_with(" ".repeat(indent + 1))) else below.size
  excerpt(lines[top..top + 1 + size].map(line => line[indent..]).join("\n"), headings[1..])
}
