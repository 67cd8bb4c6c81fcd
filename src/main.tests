// The command line, and the files that it names. The tests in scenes/ have the other subjects.
import server/scenarios { CommandResult, run_command }
import ./scenes/tool { saved_report }

const one_stop: [u8] = embed "../examples/one-stop.truck"
const winter: [u8] = embed "../examples/jinghu-winter.truck"
const readme: [u8] = embed "../README.md"

with scenarios

fn with_examples(scene: fn()) {
  files = [("one-stop.truck", one_stop), ("winter.truck", winter)]
  scenarios.run(main, autostart: false, files: files, scene)
}

test "the example's report" {
  // Only a truck that used 130 on the first leg is at risk: 30% * 20% if it drives on, and
  // 30% * 40% * 40% * 20% if it tries the charger twice.
  with_examples(() => {
    expect run_command("one-stop.truck")
      == CommandResult { exit_code: 1, stdout: saved_report("one-stop") }
  })
}

test "README.md shows the example and its report as they are" {
  expect readme.contains(one_stop) and readme.contains(saved_report("one-stop"))
}

test "a model in Chinese gets its verdicts, and its tables line up" {
  with_examples(() => {
    report = run_command("winter.truck").stdout
    expect report.contains("FAIL: 按需充电") and report.contains("PASS: 逢站必充")
    expect report.contains(
      "位置  天气  排队  battery   decision\n    天津  温和  0     216..240  充电\n"
    )
  })
}

test "a brief report leaves out the decisions" {
  with_examples(() => {
    expect run_command("one-stop.truck --brief").stdout.contains("being stranded\n  Worst case: 6%")
  })
}

test "a model that's wrong or unreadable gets no report" {
  with_examples(() => {
    expect run_command("-", input: "battery: 0..9 = 10") == CommandResult {
      exit_code: 2,
      stderr: "-:1:1: `battery` starts at 10, outside its range 0..9\n",
    }

    expect run_command("x")
      == CommandResult { exit_code: 2, stderr: "stranded: \"x\": no such file or folder\n" }
    scenarios.write_file("gbk", [0xc9, 0xcf, 0xba, 0xa3])
    expect run_command("gbk").stderr.starts_with("gbk: this isn't UTF-8 text")
  })
}
