// These tests run the real main on a simulated machine.
import tasks
import server/scenarios { CommandResult, run_command }
import ./helpers { after_light, file_of, header, linear, named_header, panel, sun }

const roof: [u8] = embed "../examples/roof.csv"
const golden_reports = embed "golden/"

// The shaded rows of the example.
const tree = "tree,7.5,1e-10,1.5,0.3,480,0.5"
const chimney = "chimney,2.5,1e-10,1.5,0.3,1440,0.5"

fn run_on(contents: [u8], arguments: Str = "in.csv") -> CommandResult {
  var outcome = CommandResult {}
  scenarios.run(main, autostart: false, () => {
    scenarios.write_file("in.csv", contents)
    outcome = run_command(arguments)
  })

  outcome
}

// A run that succeeds, and prints exactly what's in golden/NAME.txt.
fn golden_report(name: Str) -> CommandResult {
  (_, contents) = golden_reports.first_where(((file, _)) => file == "{name}.txt")
    else panic("golden/{name}.txt is missing")
  CommandResult { stdout: contents.utf8() else panic("golden/{name}.txt isn't UTF-8") }
}

fn refusal(exit_code: u8, message: Str) -> CommandResult {
  CommandResult { exit_code, stderr: "shaded-string: {message}\n" }
}

// ---- The highest power point ----

test "the example's middle peak wins" with scenarios {
  outcome = run_on(roof)
  expect outcome.exit_code == 0 and outcome.stderr == ""
  expect outcome.stdout.contains("none of the 10,001 scanned points beats the answer")
  expect outcome.stdout.contains("Resolution: steps of 0.0009 A, from 0 to 9 A.")
  expect outcome.stdout.lines()[5].ends_with("highest")
}

test "of two peaks with equal power, the report marks the first" with scenarios {
  file = "{named_header}\na,2,1e-300,1e6,0,3,0\nb,6,1e-300,1e6,0,1,0\n"
  expect run_on(file, "--steps 12 in.csv") == golden_report("equal_peaks")
}

test "--steps sets the resolution" with scenarios {
  expect run_on(roof, "--steps 90 in.csv").stdout.contains("steps of 0.1 A, from 0 to 9 A.")
}

// README.md shows this string and its figures.
test "the default scan can climb the lower of two peaks, and admits it" with scenarios {
  rows = ["9", "0", "0.0003", "0.0018"].map(light => "m,{light},1e-10,1.5,0.3,1e9,30")
  file = "{named_header}\n{rows.join("\n")}\n"
  coarse = run_on(file).stdout
  expect coarse.starts_with("Highest power point: 0.00167958 W")
  expect coarse.ends_with("at most about 0.0750585 W.\n")

  fine = run_on(file, "--steps 100000 in.csv").stdout
  expect fine.starts_with("Highest power point: 0.0144736 W")
}

test "a wrong --steps is refused" with scenarios {
  outcome = run_on(roof, "--steps {each("0", "1000001", "1.5")} in.csv")
  expect outcome.exit_code == 2 and outcome.stdout == "" and outcome.stderr.contains("--steps")
}

test "a missing bracket is reported, with no answer" with scenarios {
  expect run_on(file_of([panel(9.0), helpers.unsolvable()]))
    == refusal(1, "module 2: no bracket was found for its voltage at 0 A")
}

test "a bracket that's only missing at a refined current is reported too" with scenarios {
  expect run_on(file_of([panel(1.0), helpers.unsolvable_when_refined()]), "--steps 1 in.csv")
    == refusal(1, "module 2: no bracket was found for its voltage at 0.381966 A")
}

// ---- The file ----

test "columns can come in any order and any case, without names" with scenarios {
  file = "Bypass_Drop, SHUNT_RESISTANCE ,Light_Current,voltage_scale,series_resistance,"
    + "saturation_current\r\n0.5, 400 ,9,1.5,0.3,1E-10\r\n\r\n0.7,720,5,1.5,0.3,1E-10\r\n"
  expect run_on(file, "--steps 200 in.csv") == golden_report("shuffled_columns")
}

test "an unknown column is refused, with its line" with scenarios {
  expect run_on("# East roof\n{named_header},count\n{sun},12\n")
    == refusal(2, "line 2: \"count\" isn't a column; they are {named_header.replace(",", ", ")}")
}

test "a mistake in the file is reported" with scenarios {
  expect run_on("{header}\n9,1e-10,1.5,0.3,400,-0.5\n")
    == refusal(2, "line 2: bypass_drop can't be negative")
}

test "a name that was saved in Latin-1 is refused, with its line" with scenarios {
  expect run_on(concat(["{named_header}\nS", [0xfc], "d,9,{after_light}\n"]))
    == refusal(2, "line 2: it isn't UTF-8 text")
}

test "a missing file is reported" with scenarios {
  expect run_on(roof, "other.csv") == refusal(2, "\"other.csv\": no such file or folder")
}

// ---- Notes ----

test "notes can stand above the header" with scenarios {
  file = """
    # 21 December, 3 pm
    # Datasheet values at 25 °C
    {named_header}
    {sun}
    {tree}
    {chimney}

    """
  expect run_on(file) == golden_report("notes_above_header")
}

test "notes between rows and at the end don't count in the modules' numbers" with scenarios {
  file = "{named_header}\n#south side\n{sun}\n{sun}\n"
    + "  # the oak is 12\" from the eave, and growing\n\n\t#\n"
    + "{tree}\n# checked on site"
  expect run_on(file, "--steps 100 in.csv") == golden_report("notes_between_rows")
}

test "a note can follow a byte-order mark, in a run with limits" with scenarios {
  file = "\u{feff}# Saved from a spreadsheet\r\n{named_header}\r\n{sun}\r\n"
    + "{sun}\r\n# \"worst hour\r\n{chimney}\r\n"
  expect run_on(file, "--min-voltage 70 in.csv") == golden_report("note_after_byte_order_mark")
}

test "a name can have a #" with scenarios {
  file = """
    {named_header}
    # East roof
    roof #1,9,{after_light}
    roof #2,4,1e-10,1.5,0.3,900,0.5

    """
  expect run_on(file, "--steps 1000 in.csv") == golden_report("hash_in_name")
}

test "a row can't end with a note" with scenarios {
  file = """
    # East roof
    {named_header}
    {sun}
    {tree} # shaded after 3 pm

    """
  expect run_on(file)
    == refusal(2, "line 4: bypass_drop must be a finite number, not \"0.5 # shaded after 3 pm\"")
}

test "a mistake's line counts the notes above it" with scenarios {
  file = """
    # East roof

    {named_header}
    # in full sun
    {sun}
    # behind the oak
    tree,-7.5,1e-10,1.5,0.3,480,0.5

    """
  expect run_on(file) == refusal(2, "line 7: light_current can't be negative")
}

test "a file of notes has no modules, with a header or without" with scenarios {
  expect run_on("# East roof\n{each("{named_header}\n", "")}# to be measured\n")
    == refusal(2, "the file has no modules")
}

fn refusal_as_row_or_note(line: Int) -> CommandResult {
  refusal(
    2,
    "line {line}: this starts with # but could be a module's row; "
      + "quote the name, or move a note above the header",
  )
}

test "a row that starts with # is refused, and not left out" with scenarios {
  expect run_on("{named_header}\n{sun}\n#2,9,{after_light}\n#3,7.5,{after_light}\n")
    == refusal_as_row_or_note(3)
  expect run_on("{header}\n9,{after_light}\n7.5,{after_light}\n#N/A,{after_light}\n")
    == refusal_as_row_or_note(4)
}

test "a row that's switched off is refused after a byte-order mark or a space" with scenarios {
  space = each("\u{feff}", "\u{a0}")
  expect run_on("{named_header}\n{sun}\n{space}# old,9,{after_light}\n")
    == refusal_as_row_or_note(3)
}

test "notes and quoted names that start with # are told apart" with scenarios {
  file = """
    # old,9,{after_light}
    {named_header}
    # East roof,,,,,,
    {sun}
    \u{feff}# West roof
    "#2",9,{after_light}
    \u{a0}# shaded at 1, 2, 3, 4, 5
    "#3",7.5,{after_light}

    """
  expect run_on(file) == golden_report("quoted_hash_names")
}

// ---- Line breaks ----

test "a note can't hide a row behind U+2028" with scenarios {
  expect run_on("{named_header}\n{sun}\n# note\u{2028}{sun}\n")
    == refusal(2, "line 3: U+2028 can look like a line break, but only LF and CR LF end a line")
}

test "a blank line with a lone CR is the first mistake" with scenarios {
  expect run_on("{named_header}\n\r\r\nsun,-9,{after_light}\n")
    == refusal(2, "line 2: a CR isn't followed by an LF")
}

// ---- An inverter's limits ----

// Returns the block about the limits, which has to be followed by the report without them.
fn block_for_roof(limits: Str, steps: Int = 10_000) -> Text {
  unlimited = run_on(roof, "--steps {steps} in.csv").stdout
  outcome = run_on(roof, "--steps {steps} {limits} in.csv")
  expect outcome.exit_code == 0 and outcome.stderr == ""
  block = outcome.stdout.strip_suffix("\n\n{unlimited}") else panic("{outcome.stdout}")
  "{block}"
}

test "a minimum voltage holds the example at the window's edge" with scenarios {
  expect block_for_roof("--min-voltage 130") == """
    Within the limits: 925.387 W at 7.11836 A and 130 V
    Held by: minimum voltage
    Cost of the limits: 9.51447 W (1.0177%)
    Bypassed modules: 5
    Open-circuit voltage: 186.9 V
    Allowed currents: 0 to 7.11836 A
    Certified: no scanned point within the limits beats this one.
    A missed peak within them could beat it by at most about 0.0358505 W.
    """
}

test "a window can leave a lesser peak as the best point" with scenarios {
  expect block_for_roof("--min-voltage 150 --max-voltage 200") == """
    Within the limits: 427.874 W at 2.45911 A and 173.996 V
    Held by: none
    Cost of the limits: 507.027 W (54.2332%)
    Bypassed modules: none
    Open-circuit voltage: 186.9 V
    Allowed currents: 0 to 2.49664 A
    Certified: no scanned point within the limits beats this one.
    A missed peak within them could beat it by at most about 0.156267 W.
    """
}

test "a maximum voltage holds the example between two peaks" with scenarios {
  expect block_for_roof("--max-voltage 110") == """
    Within the limits: 821.745 W at 7.47041 A and 110 V
    Held by: maximum voltage
    Cost of the limits: 113.156 W (12.1035%)
    Bypassed modules: 5
    Open-circuit voltage: 186.9 V
    Allowed currents: 7.47041 to 9 A
    Certified: no scanned point within the limits beats this one.
    A missed peak within them could beat it by at most about 0.0536382 W.
    """
}

test "a maximum current holds the example below its peak" with scenarios {
  expect block_for_roof("--min-voltage 100 --max-current 6") == """
    Within the limits: 814.767 W at 6 A and 135.795 V
    Held by: maximum current
    Cost of the limits: 120.134 W (12.8499%)
    Bypassed modules: 5
    Open-circuit voltage: 186.9 V
    Allowed currents: 0 to 6 A
    Certified: no scanned point within the limits beats this one.
    A missed peak within them could beat it by at most about 0.0136552 W.
    """
}

test "limits that the answer meets cost nothing" with scenarios {
  expect block_for_roof("--min-voltage 80 --max-voltage 180 --max-current 12") == """
    Within the limits: 934.901 W at 7.32606 A and 127.613 V
    Held by: none
    Cost of the limits: 0 W (0%)
    Bypassed modules: 5
    Open-circuit voltage: 186.9 V
    Allowed currents: 1.96607 to 8.887 A
    Certified: no scanned point within the limits beats this one.
    A missed peak within them could beat it by at most about 0.114851 W.
    """
}

test "a window that's narrower than one step is found" with scenarios {
  expect block_for_roof("--min-voltage 140 --max-voltage 140.5", steps: 10) == """
    Within the limits: 657.279 W at 4.69485 A and 140 V
    Held by: minimum voltage
    Cost of the limits: 277.623 W (29.6954%)
    Bypassed modules: 5
    Open-circuit voltage: 186.9 V
    Allowed currents: 4.51476 to 4.69485 A
    Certified: no scanned point within the limits beats this one.
    A missed peak within them could beat it by at most about 2.34742 W.
    """
}

test "a minimum voltage of 0 is a limit too" with scenarios {
  expect block_for_roof("--min-voltage 0", steps: 10).contains("Cost of the limits: 0 W (0%)")
}

test "a minimum voltage of 0 holds a dark string" with scenarios {
  file = "{named_header}\nsnow 1,0,{after_light}\nsnow 2,0,{after_light}\n"
  expect run_on(file, "--min-voltage 0 in.csv") == golden_report("dark")
}

test "the report names the first of two limits that hold the point" with scenarios {
  file = "{named_header}\nline,4,1e-300,1e6,0,10,0\n"
  expect run_on(file, "--steps 1 --min-voltage 30 --max-current 1 in.csv")
    == golden_report("two_limits")
}

test "limits that allow no current are reported, with no answer" with scenarios {
  expect run_on(roof, "{each("--max-voltage 110 --max-current 6", "--min-voltage 187")} in.csv")
    == refusal(4, "no point is within the limits; the open-circuit voltage is 186.9 V")
}

test "a minimum voltage that isn't below the maximum is refused" with scenarios {
  expect run_on(roof, "--min-voltage {each("150", "151")} --max-voltage 150 in.csv")
    == refusal(2, "--min-voltage must be below --max-voltage (see --help)")
}

test "a limit that's out of range is refused" with scenarios {
  option = each("--min-voltage", "--max-voltage", "--max-current")
  value = each("-1", "nan", "inf", "1e999", "high", "0")
  if option == "--min-voltage" and value == "0" { return }

  outcome = run_on(roof, "{option} {value} in.csv")
  expect outcome.exit_code == 2 and outcome.stdout == "" and outcome.stderr.contains(option)
}

test "a missing bracket is reported by the module's name, in a run with limits" with scenarios {
  file = "{named_header}\n{sun}\nwest,9,1e-10,1e308,0.3,1e308,0.5\n"
  expect run_on(file, "--max-current 6 in.csv")
    == refusal(1, "module 2 (west): no bracket was found for its voltage at 0 A")
}

test "an overflow that's only met within the limits is reported" with scenarios {
  file = file_of(helpers.hidden_overflow())
  expect run_on(file, "--steps 4 in.csv").exit_code == 0

  outcome = run_on(file, "--steps 4 --max-current 1e10 in.csv")
  expect outcome.exit_code == 1 and outcome.stdout == ""
  expect outcome.stderr.ends_with("A is too large to compute\n")
}

// ---- The crossing ----

// With no shunts and no bypass diodes, its voltage falls by over 800 V just above 5 A.
const steep_roof = "{named_header}\n"
  + "sun,9,1e-10,1.5,0.3,1e18,1000\n".repeat(4)
  + "shade,5,1e-10,1.5,0.3,1e18,1000\n"

test "a maximum voltage between two neighboring currents gets its true power" with scenarios {
  expect run_on(steep_roof, "--max-voltage 100 in.csv") == golden_report("crossing")
}

test "one module gets its true power at the maximum voltage, with any shunt" with scenarios {
  file = "{named_header}\nm,9,1e-20,1.5,0.3,{each("1e12", "1e15", "1e18")},0.5\n"
  expect run_on(file, "--max-voltage 12 in.csv").stdout
    .starts_with("Within the limits: 108 W at 9 A and 12 V\nHeld by: maximum voltage\n")
}

test "a window that the voltage falls through has its best point at the maximum" with scenarios {
  expect run_on(steep_roof, "--min-voltage 60 --max-voltage 100 in.csv").stdout
    .starts_with("Within the limits: 500 W at 5 A and 100 V\nHeld by: maximum voltage\n")

  file = "{named_header}\nsun,9,1e-20,1.5,0.3,1e18,0.5\nchimney,2.5,1e-20,1.5,0.3,1e18,0.5\n"
  expect run_on(file, "--min-voltage 5 --max-voltage 12 in.csv") == golden_report("crossing_alone")
}

test "a peak can beat the crossing" with scenarios {
  file = "{named_header}\nline,10,1e-300,1e6,0,1,0\ncliff,2,1e-20,1.5,0,1e18,0\n"
  expect run_on(file, "--steps 10 --max-voltage 12 in.csv") == golden_report("crossing_loses")
}

test "a crossing that's just above the maximum current leaves no point" with scenarios {
  expect run_on(steep_roof, "--max-voltage 100 --max-current 5 in.csv")
    == refusal(4, "no point is within the limits; the open-circuit voltage is 188.291 V")
}

// ---- Damaged and extreme input ----

fn main_with_time_limit() -> u8 {
  tasks.isolated(limits: tasks.Limits { cpu: :total(5s) }, () => main()) catch e { panic("{e}") }
}

// Returns the report or the message. Whatever the file, there has to be just one of them, without a
// panic or a hang.
fn response_to(contents: [u8], limits: Str = "") -> Text {
  var outcome = CommandResult {}
  scenarios.run(main_with_time_limit, autostart: false, files: [("in.csv", contents)], () => {
    outcome = run_command("--steps 5 {limits} in.csv")
  })

  expect outcome.exit_code is 0 | 1 | 2 | 4 and not outcome.stderr.contains("see --help")
  expect outcome.stdout.is_empty() != outcome.stderr.is_empty()
  outcome.stdout + outcome.stderr
}

test "a damaged file gets a report or a message" (position: u16, new_byte: u8?) with scenarios {
  var input = copy roof
  index = Int(position) % input.size
  if new_byte is some(byte) { input[index] = byte } else { input.truncate(index) }
  _ = response_to(input)
}

// These are in rising order.
table Extreme | text: Str {
  zero        | "0"
  smallest    | "5e-324"
  tiny        | "1e-200"
  one         | "1"
  huge        | "1e200"
  largest     | "1.7e308"
}

fn extreme_file(rows: [[Extreme; 6]]) -> Text {
  lines = rows.map(row => row.map(value => value.text).join(","))
  "{header}\n{lines.join("\n")}"
}

test "extreme values get a report or a message" (rows: [[Extreme; 6]; 2]) with scenarios {
  expect not response_to(extreme_file(rows)).lower_ascii().contains("nan")
}

data ExtremeLimits { min_voltage: Extreme?, max_voltage: Extreme?, max_current: Extreme? }

test "extreme limits get a report or a message" (rows: [[Extreme; 6]; 2], limits: ExtremeLimits)
    with scenarios {
  var lowest = limits.min_voltage, highest = limits.max_voltage

  // The command line refuses a minimum that isn't below the maximum, and a maximum of 0.
  if limits.min_voltage is some(low) and limits.max_voltage is some(high) {
    if low == high { return }
    if Int(low) > Int(high) { swap(edit lowest, edit highest) }
  }

  if highest == :zero or limits.max_current == :zero { return }

  var options = ""
  if lowest is some(volts) { options.add(" --min-voltage {volts.text}") }
  if highest is some(volts) { options.add(" --max-voltage {volts.text}") }
  if limits.max_current is some(amperes) { options.add(" --max-current {amperes.text}") }
  expect not response_to(extreme_file(rows), options).lower_ascii().contains("nan")
}
