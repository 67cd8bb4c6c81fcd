// The command: reads a model, checks it and prints the report.
import cli
import io
import ./checker
import ./declarations
import ./mistake { Mistake }
import ./report
import ./state_limit { StateCount }
import ./verdict { Verdict }

const bad_input = 2
const lost_output = 4

// Finds the best and worst chance that a truck is stranded or is on time, and judges the claims.
// Exits with 0 if they all pass, 1 if one fails, 3 if one is undecided, and 2 for a bad model.
data Options {
  model: cli.FileOrDash,               // the model's file, or - for standard input
  brief: Bool,                         // leave out the decisions
  max_sweeps: Size = 100_000,          // tighten the bounds on each loop of states at most N times
  max_states: StateCount = 3_000_000,  // refuse a model with more than N states on the road
}

Options is cli.Cli { model as "MODEL" }

table exit_code(verdict: Verdict) -> u8 {
  :passed    => 0
  :failed    => 1
  :undecided => 3
}

fn main() -> u8 {
  // Once a model has been checked, the exit code is 0 only if all its claims pass.
  claim every checker.check(_, _) returned findings {
    if result == 0 { findings.overall() == :passed }
  }

  options = cli.read<Options>("stranded") catch e { return cli.report(e) }
  findings = checker.check(
    declarations.parse(read_text(options.model)),
    options.max_sweeps,
    options.max_states,
  ) catch e {
    return match e {
      io.Error(problem) => io.report(bad_input, "stranded: {problem}")
      Mistake(mistake) => refuse(options.model, mistake)
    }
  }

  io.with_stdout(print => print(report.render(findings, options.brief))) catch e {
    return io.report(lost_output, "stranded: the report is incomplete: {e}")
  }

  exit_code(findings.overall())
}

fn read_text(file: cli.FileOrDash) -> Text {
  io.reader_or_stdin(file.path()).read_all().into_text()
    else fail Mistake { message: "this isn't UTF-8 text. If it's in GBK, save it again as UTF-8" }
}

// Prints FILE:LINE:COLUMN: MESSAGE, which editors can follow.
fn refuse(file: cli.FileOrDash, mistake: Mistake) -> u8 {
  separator = if mistake.position is none { ": " } else { ":" }
  io.print_error("{file}{separator}{mistake}")
  bad_input
}
