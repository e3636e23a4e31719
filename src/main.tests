// These tests run the real main on a simulated machine.
import tasks
import server/scenarios { CommandResult, run_command }
import ./helpers { file_of, header, panel, unsolvable, unsolvable_when_refined }

const roof: [u8] = embed "../examples/roof.csv"

fn run_on(contents: [u8], arguments: Str = "in.csv") -> CommandResult {
  var outcome = CommandResult {}
  scenarios.run(main, autostart: false, () => {
    scenarios.write_file("in.csv", contents)
    outcome = run_command(arguments)
  })

  outcome
}

fn refusal(exit_code: u8, message: Str) -> CommandResult {
  CommandResult { exit_code, stderr: "shaded-string: {message}\n" }
}

test "the example's middle peak wins" with scenarios {
  outcome = run_on(roof)
  expect outcome.exit_code == 0 and outcome.stderr == ""
  expect outcome.stdout.contains("none of the 10,001 scanned points beats the answer")
  expect outcome.stdout.contains("Resolution: steps of 0.0009 A, from 0 to 9 A.")
  expect outcome.stdout.lines()[5].ends_with("highest")
}

test "--steps sets the resolution" with scenarios {
  expect run_on(roof, "--steps 90 in.csv").stdout.contains("steps of 0.1 A, from 0 to 9 A.")
}

test "a wrong --steps is refused" with scenarios {
  outcome = run_on(roof, "--steps {each("0", "1000001", "1.5")} in.csv")
  expect outcome.exit_code == 2 and outcome.stdout == "" and outcome.stderr.contains("--steps")
}

test "a missing bracket is reported, with no answer" with scenarios {
  expect run_on(file_of([panel(9.0), unsolvable()]))
    == refusal(1, "module 2: no bracket was found for its voltage at 0 A")
}

test "a bracket that's only missing at a refined current is reported too" with scenarios {
  expect run_on(file_of([panel(1.0), unsolvable_when_refined()]), "--steps 1 in.csv")
    == refusal(1, "module 2: no bracket was found for its voltage at 0.381966 A")
}

test "a mistake in the file is reported" with scenarios {
  expect run_on("{header}\n9,1e-10,1.5,0.3,400,-0.5\n")
    == refusal(2, "line 2: bypass_drop can't be negative")
}

test "a name that was saved in Latin-1 is refused, with its line" with scenarios {
  expect run_on(concat(["name,{header}\nS", [0xfc], "d,9,1e-10,1.5,0.3,400,0.5\n"]))
    == refusal(2, "line 2: it isn't UTF-8 text")
}

test "a missing file is reported" with scenarios {
  expect run_on(roof, "other.csv") == refusal(2, "\"other.csv\": no such file or folder")
}

// Returns the report or the message. Whatever the file, it has to do that without a panic or a
// hang.
fn respond_to(contents: [u8]) -> Text {
  file = module_file.parse(contents) catch e { return e.message() }
  solution = search.solve(file.modules, 5) catch e { return report.describe_failure(file, e) }
  report.describe(file, solution)
}

test "a damaged file gets a report or a message" (position: u16, new_byte: u8?) {
  var input = copy roof
  index = Int(position) % input.size
  if new_byte is some(byte) { input[index] = byte } else { input.truncate(index) }
  _ = tasks.isolated(limits: tasks.Limits { cpu: :total(5s) }, () => respond_to(input))
}

table Extreme | text: Str {
  zero        | "0"
  smallest    | "5e-324"
  tiny        | "1e-200"
  one         | "1"
  huge        | "1e200"
  largest     | "1.7e308"
}

test "extreme values get a report or a message" (first: [Extreme; 6], second: [Extreme; 6]) {
  rows = [first, second].map(row => row.map(value => value.text).join(","))
  expect not respond_to("{header}\n{rows.join("\n")}").lower_ascii().contains("nan")
}
