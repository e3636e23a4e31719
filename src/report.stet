// The text that the designer reads: the answer, the peaks, the modules and the certificate.
import printf
import unicode
import ./limited { Outcome }
import ./module_file { ModuleFile }
import ./scan
import ./search { Solution }
import ./series { Point, SolveError }

// Shows six significant digits, to suit a single cell as well as a long string. Adding 0 turns -0
// into 0.
fn figure(number: F64) -> Text { printf.format_double(number + 0.0, 'g', 6) }

fn describe_point(point: Point) -> Text {
  "{figure(point.power)} W at {figure(point.current)} A and {figure(point.voltage)} V"
}

// The most that a peak between the scanned points could add to the answer.
fn margin(points: [Point], answer: Point) -> Text {
  figure(max(scan.power_ceiling(points) - answer.power, 0.0))
}

fn peak_table(solution: Solution) -> Text {
  var rows: List<List<Text>> = [["peak", "scanned W", "refined W", "current A", "voltage V"]]
  for index, peak in solution.peaks {
    var row: List<Text> = [
      "{index + 1}",
      figure(solution.points[peak.scan_index].power),
      figure(peak.refined.power),
      figure(peak.refined.current),
      figure(peak.refined.voltage),
    ]
    if index == solution.winner { row.push("highest") }
    rows.push(row)
  }

  unicode.format_table(rows, [:right, :right, :right, :right, :right])
}

fn module_table(file: ModuleFile, current: F64) -> Text {
  var rows: List<List<Text>> = [["module", "name", "voltage V", "found by"]]
  for index, module in file.modules {
    state = module.state_at(current) else panic("every module was solved at the answer's current")
    found_by = match state {
      :bypassed => "bypass diode"
      :solved(bracket) => "bracket [{bracket.low}, {bracket.high}]"
    }

    rows.push(["{index + 1}", file.names[index], figure(module.voltage_in(state)), found_by])
  }

  unicode.format_table(rows, [:right, :left, :right])
}

fn certificate(solution: Solution) -> Text {
  points = solution.points
  highest = points[solution.highest_scanned]
  largest_current = points[points.size - 1].current
  spacing = scan.widest_step(points)
  """
    Certified: none of the {points.size.with_commas()} scanned points beats the answer.
    The highest of them has {figure(highest.power)} W at {figure(highest.current)} A.
    Resolution: steps of {figure(spacing)} A, from 0 to {figure(largest_current)} A.
    That is the limit of this claim: a peak between scanned points can be missed.
    Such a peak could beat the answer by at most about {margin(points, solution.answer())} W.
    """
}

pub fn describe(file: ModuleFile, solution: Solution) -> Text {
  answer = solution.answer()
  """
    Highest power point: {describe_point(answer)}

    Every peak in the scan:
    {peak_table(solution)}
    Modules at the highest power point:
    {module_table(file, answer.current)}
    {certificate(solution)}

    """
}

fn open_circuit_voltage(solution: Solution) -> Text { figure(solution.points[0].voltage) }

// A coarse scan can miss a peak that the search within the limits finds, which is no cost.
fn cost(unlimited: Point, best: Point) -> Text {
  lost = unlimited.power - best.power
  if lost > 0.0 {
    "{figure(lost)} W ({figure(lost / unlimited.power * 100.0)}%)"
  } else {
    "0 W (0%)"
  }
}

fn module_numbers(indexes: [Size]) -> Text {
  if indexes.is_empty() { "none" } else { indexes.map(index => "{index + 1}").join(", ") }
}

// The block about the limits, and then the whole of the unlimited report.
pub fn describe_limited(file: ModuleFile, solution: Solution, outcome: Outcome) -> Text {
  best = outcome.best
  stretch = outcome.stretch
  """
    Within the limits: {describe_point(best)}
    Held by: {outcome.held_by?.label else "none"}
    Cost of the limits: {cost(solution.answer(), best)}
    Bypassed modules: {module_numbers(outcome.bypassed)}
    Open-circuit voltage: {open_circuit_voltage(solution)} V
    Allowed currents: {figure(stretch.first.current)} to {figure(stretch.last.current)} A
    Certified: no scanned point within the limits beats this one.
    A missed peak within them could beat it by at most about {margin(outcome.scanned.points, best)} W.

    {describe(file, solution)}
    """
}

pub fn describe_no_point(solution: Solution) -> Text {
  "no point is within the limits; the open-circuit voltage is {open_circuit_voltage(solution)} V"
}

pub fn describe_failure(file: ModuleFile, failure: SolveError) -> Text {
  match failure {
    :no_bracket(index, current) => {
      name = file.names[index]
      label = if name.is_empty() { "module {index + 1}" } else { "module {index + 1} ({name})" }
      "{label}: no bracket was found for its voltage at {figure(current)} A"
    }
    :power_overflow(current) => "the power at {figure(current)} A is too large to compute"
  }
}
