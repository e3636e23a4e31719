import ./helpers { linear, panel }
import ./diode

fn report_of(take file: ModuleFile, steps: scan.Steps) -> Text {
  describe(file, search.solve(file.modules, steps))
}

// Below 2.4 A, V = 34 - 11 I, which peaks at 289/11 W. Above it, V = 10 - I. The scan's powers are
// 0, 23, 24, 21, 24, 25, 24 and so on, and its ceiling is 2 A x 23 V.
test "a report that was worked out by hand" {
  file = ModuleFile { names: ["shaded", ""], modules: [linear(2.4, 10.0), linear(10.0, 1.0)] }
  lines = report_of(file, 10).lines().map(line => "{line}")
  expect lines[..9].join("\n") == """
    Highest power point: 26.2727 W at 1.54545 A and 17 V

    Every peak in the scan:
    peak  scanned W  refined W  current A  voltage V
       1         24    26.2727    1.54545         17  highest
       2         25         25          5          5

    Modules at the highest power point:
    module  name    voltage V  found by
    """

  // The top of a peak is flat to within rounding, so arithmetic can't predict the last digits.
  expect lines[9].starts_with("     1  shaded    8.54545  bracket [8.54545")
  expect lines[10].starts_with("     2            8.45455  bracket [8.45454")
  expect lines[11..].join("\n") == """

    Certified: none of the 11 scanned points beats the answer.
    The highest of them has 25 W at 5 A.
    Resolution: steps of 1 A, from 0 to 10 A.
    That is the limit of this claim: a peak between scanned points can be missed.
    Such a peak could beat the answer by at most about 19.7273 W.
    """
}

test "a bypassed module is shown at its drop, and never at -0" {
  modules = [panel(9.0), panel(1.0), diode.Module { ..panel(1.0), bypass_drop: 0.0 }]
  text = report_of(ModuleFile { names: ["a", "b", "c"], modules }, 100)
  expect text.contains("     2  b          -0.5  bypass diode\n")
  expect text.contains("     3  c             0  bypass diode\n")
}

test "a name can't forge a line of the report" {
  text = report_of(ModuleFile { names: ["a\nCertified\u{1b}[2J"], modules: [panel(9.0)] }, 10)
  expect text.count("\nCertified") == 1 and not text.contains("\u{1b}")
}

test "a failure says which module, and at what current" {
  file = ModuleFile { names: ["", "west"], modules: [panel(9.0), panel(9.0)] }
  expect describe_failure(file, :no_bracket(0, 1.5))
    == "module 1: no bracket was found for its voltage at 1.5 A"
  expect describe_failure(file, :no_bracket(1, 0.0))
    == "module 2 (west): no bracket was found for its voltage at 0 A"
  expect describe_failure(file, :power_overflow(1e200))
    == "the power at 1e+200 A is too large to compute"
}
