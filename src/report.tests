import ./helpers { Sample, cliff, linear, modules_of, panel }
import ./diode
import ./inverter { Limits }

fn report_of(take file: ModuleFile, steps: scan.Steps) -> Text {
  describe(file, search.solve(file.modules, steps))
}

// Below 2.4 A, V = 34 - 11 I, which peaks at 289/11 W. Above it, V = 10 - I. The scan's powers are
// 0, 23, 24, 21, 24, 25, 24 and so on, and its ceiling is 2 A x 23 V.
test "a report that was worked out by hand" {
  file = ModuleFile { names: ["shaded", ""], modules: [linear(2.4, 10.0), linear(10.0, 1.0)] }
  lines = report_of(file, 10).lines().map(line => "{line}")
  expect lines[..9].join("\n") == """
    Highest power point: 26.2727 W at 1.54545 A and 17 V

    Every peak in the scan:
    peak  scanned W  refined W  current A  voltage V
       1         24    26.2727    1.54545         17  highest
       2         25         25          5          5

    Modules at the highest power point:
    module  name    voltage V  found by
    """

  // The top of a peak is flat to within rounding, so arithmetic can't predict the last digits.
  expect lines[9].starts_with("     1  shaded    8.54545  bracket [8.54545")
  expect lines[10].starts_with("     2            8.45455  bracket [8.45454")
  expect lines[11..].join("\n") == """

    Certified: none of the 11 scanned points beats the answer.
    The highest of them has 25 W at 5 A.
    Resolution: steps of 1 A, from 0 to 10 A.
    That is the limit of this claim: a peak between scanned points can be missed.
    Such a peak could beat the answer by at most about 19.7273 W.
    """
}

test "a bypassed module is shown at its drop, and never at -0" {
  modules = [panel(9.0), panel(1.0), diode.Module { ..panel(1.0), bypass_drop: 0.0 }]
  text = report_of(ModuleFile { names: ["a", "b", "c"], modules }, 100)
  expect text.contains("     2  b          -0.5  bypass diode\n")
  expect text.contains("     3  c             0  bypass diode\n")
}

// This root lies between 0 and the float just below it, so bisection ends on -0.
test "a bracket never shows -0" {
  module = diode.Module { ..linear(1.0, 5e-324), bypass_drop: 0.5 }
  expect module.state_at(1.5) is some(:solved(bracket)) and bracket.high.bits() == 1 << 63
  expect module_table(ModuleFile { names: [""], modules: [module] }, 1.5).ends_with(", 0]\n")
}

test "the resolution is what was scanned, even if floats are too coarse for the steps" {
  text = report_of(ModuleFile { names: [""], modules: [panel(5e-324)] }, 10)
  expect text.contains("Resolution: steps of 4.94066e-324 A, from 0 to 4.94066e-324 A.")
}

test "a name can't forge a line of the report" {
  text = report_of(ModuleFile { names: ["a\nCertified\u{1b}[2J"], modules: [panel(9.0)] }, 10)
  expect text.count("\nCertified") == 1 and not text.contains("\u{1b}")
}

test "a failure says which module, and at what current" {
  file = ModuleFile { names: ["", "west"], modules: [panel(9.0), panel(9.0)] }
  expect describe_failure(file, :no_bracket(0, 1.5))
    == "module 1: no bracket was found for its voltage at 1.5 A"
  expect describe_failure(file, :no_bracket(1, 0.0))
    == "module 2 (west): no bracket was found for its voltage at 0 A"
  expect describe_failure(file, :power_overflow(1e200))
    == "the power at 1e+200 A is too large to compute"
}

fn number_in(text: Str) -> F64 {
  text.trim_chars(ascii_set("[],")).to_float() else panic("{text}")
}

// True if the text is the number to six significant digits.
fn shows(text: Str, number: F64) -> Bool {
  shown = number_in(text)
  shown.is_near(number, number.abs() * 5.000_001e-6)
    and shown.decimal_digits()?.0 is some(digits)
    and digits.abs() < 1_000_000
}

test "the report's figures read back as the solution's" (samples: [Sample; 3], count: u8) {
  modules = modules_of(samples)
  steps = Int(count) % 50 + 1
  solution = search.solve(modules, steps)
  text = describe(ModuleFile { names: ["a", "b", "c"], modules }, solution)
  [heading, peak_rows, module_rows, ending] = text.split_text("\n\n").list() else panic("{text}")

  answer = solution.answer()
  words = heading.words().list()
  expect shows(words[3], answer.power) and shows(words[6], answer.current)
  expect shows(words[9], answer.voltage)

  expect peak_rows.lines().size == 2 + solution.peaks.size
  for index, peak in solution.peaks {
    cells = peak_rows.lines()[2 + index].words().list()
    expect cells[0] == "{index + 1}" and shows(cells[1], solution.points[peak.scan_index].power)
    expect shows(cells[2], peak.refined.power) and shows(cells[3], peak.refined.current)
    expect shows(cells[4], peak.refined.voltage)
    expect cells.has("highest") == (index == solution.winner)
  }

  // The brackets as printed have to hold the root, so they can't be rounded.
  expect module_rows.lines().size == 2 + modules.size
  var total_voltage = 0.0
  for index, module in modules {
    cells = module_rows.lines()[2 + index].words().list()
    voltage = if cells[3] == "bypass" { -module.bypass_drop } else { number_in(cells[5]) }
    if cells[3] == "bracket" {
      expect module.surplus(answer.current, number_in(cells[4])) >= 0.0
      expect module.surplus(answer.current, voltage) <= 0.0
      expect number_in(cells[4]).nextafter(F64.infinity()) >= voltage
    }

    expect shows(cells[2], voltage)
    total_voltage += voltage
  }

  expect total_voltage == answer.voltage

  lines = ending.lines().map(line => line.words().list())
  highest = solution.points.max_by(point => point.power) else panic("the scan is empty")
  expect lines[0][4] == "{steps + 1}"
  expect shows(lines[1][5], highest.power)
  expect shows(lines[2][3], solution.points[1].current)
  expect shows(lines[2][8], solution.points[steps].current)
}

// The second peak is higher by about one part in a billion.
test "peaks that look equal in the report were compared before rounding" {
  modules = [linear(2.0 - 1e-9, 3.0), linear(6.0, 1.0)]
  lines = report_of(ModuleFile { names: ["", ""], modules }, 12).lines().map(line => "{line}")
  expect lines[0] == "Highest power point: 9 W at 3 A and 3 V"
  expect lines[4] == "   1          9          9        1.5          6"
  expect lines[5] == "   2          9          9          3          3  highest"
}

// Returns the lines about the limits, which have to be followed by the unlimited report.
fn block_of(modules: [diode.Module], steps: scan.Steps, limits: Limits) -> List<Text> {
  file = ModuleFile { names: modules.map(_ => ""), modules: modules.list() }
  solution = search.solve(modules, steps)
  outcome = limited.solve(modules, solution, limits) else panic("no current is allowed")
  text = describe_limited(file, solution, outcome)
  block = text.strip_suffix("\n\n{describe(file, solution)}") else panic("{text}")
  block.lines().map(line => "{line}")
}

// The curve of the first test. From 2.5 A, the scan's ceiling is 4 A x 7 V, in the second step.
test "a block about the limits that was worked out by hand" {
  modules = [linear(2.4, 10.0), linear(10.0, 1.0)]
  expect block_of(modules, 10, Limits { max_voltage: 7.5, max_current: 4.0 }).join("\n") == """
    Within the limits: 24 W at 4 A and 6 V
    Held by: maximum current
    Cost of the limits: 2.27273 W (8.65052%)
    Bypassed modules: 1
    Open-circuit voltage: 34 V
    Allowed currents: 2.5 to 4 A
    Certified: no scanned point within the limits beats this one.
    A missed peak within them could beat it by at most about 4 W.
    """
}

test "the bypassed modules are those at the point within the limits" {
  modules = [panel(9.0), panel(9.0), panel(9.0), panel(1.0), panel(2.0)]
  expect block_of(modules, 100, Limits { max_current: 9.0 })[3] == "Bypassed modules: 4, 5"
  expect block_of(modules, 100, Limits { max_current: 1.9 })[3] == "Bypassed modules: 4"
  expect block_of(modules, 100, Limits { max_current: 0.9 })[3] == "Bypassed modules: none"
}

// V = 10 - I once the last two are bypassed. At 6 A, the second drops from about 15 V to 0.
test "a module is bypassed at the crossing only if it's bypassed at both currents" {
  steep = diode.Module { ..cliff(6.0, 1e18), bypass_drop: 0.0 }
  modules = [linear(10.0, 1.0), steep, linear(1.0, 1.0)]
  crossing = block_of(modules, 10, Limits { max_voltage: 5.0 })
  expect crossing[0] == "Within the limits: 30 W at 6 A and 5 V"
  expect crossing[3] == "Bypassed modules: 3"

  // This voltage is the higher current's own, so the point isn't between the two.
  foot = block_of(modules, 10, Limits { max_voltage: 4.0 })
  expect foot[0] == "Within the limits: 24 W at 6 A and 4 V"
  expect foot[3] == "Bypassed modules: 2, 3"
}

// From 2 A, V = 10 - I. The crossing has 24 W, and the scan's ceiling is 3 A x 12 V.
test "a crossing that loses to a peak still counts in the bound" {
  steep = diode.Module { ..cliff(2.0, 1e18), series_resistance: 0.0, bypass_drop: 0.0 }
  block = block_of([linear(10.0, 1.0), steep], 10, Limits { max_voltage: 12.0 })
  expect block[0] == "Within the limits: 25 W at 5 A and 5 V" and block[1] == "Held by: none"
  expect block[3] == "Bypassed modules: 2" and block[5] == "Allowed currents: 2 to 10 A"
  expect block[7].ends_with("at most about 11 W.")
}

test "limits cost a dark string nothing" {
  block = block_of([panel(0.0)], 10, Limits { max_current: 1.0 })
  expect block[0] == "Within the limits: 0 W at 0 A and 0 V" and block[1] == "Held by: none"
  expect block[2] == "Cost of the limits: 0 W (0%)" and block[5] == "Allowed currents: 0 to 0 A"
}

// The unlimited scan steps over the peak of 28.09 W, and answers with one of 12.25 W.
test "a point that beats a coarse scan's answer costs nothing" {
  block = block_of(helpers.narrow_and_wide_peaks(), 7, Limits { min_voltage: 40.0 })
  expect block[0] == "Within the limits: 28.09 W at 0.53 A and 53 V"
  expect block[2] == "Cost of the limits: 0 W (0%)"
}

test "the message that no point is within the limits gives the open-circuit voltage" {
  expect describe_no_point(search.solve([linear(4.0, 10.0)], 10))
    == "no point is within the limits; the open-circuit voltage is 40 V"
}
