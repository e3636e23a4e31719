// shaded-string [--steps N] [--min-voltage V] [--max-voltage V] [--max-current A] FILE
import cli
import io
import system
import ./diode
import ./inverter { Limits }
import ./limited
import ./module_file
import ./report
import ./scan
import ./search

// Finds the highest power point of a partly shaded string of solar modules.
//
// FILE is CSV, with a row for each module and these columns: light_current (A),
// saturation_current (A), voltage_scale (V), series_resistance (ohms), shunt_resistance (ohms),
// bypass_drop (V) and, if you like, name.
//
// A line that starts with #, after any spaces or byte-order marks, is a note, and is passed over.
// Below the header, it's refused if commas split it into six or more pieces that aren't blank,
// since it could be a row. Put a name such as #1 in quotes, and move such a note above the header.
//
// With any of an inverter's limits, the report starts with the best point within them.
data Options {
  file: cli.File,
  steps: scan.Steps = 10_000,       // scan the current in N equal steps
  min_voltage: diode.NonNegative?,  // the inverter's lowest voltage (0 or more)
  max_voltage: diode.Positive?,     // the inverter's highest voltage (above 0 and --min-voltage)
  max_current: diode.Positive?,     // the inverter's largest current (above 0)
}

Options is cli.Cli {
  file as "FILE",
  steps as "--steps N",
  min_voltage as "--min-voltage V",
  max_voltage as "--max-voltage V",
  max_current as "--max-current A"
}

fn Options.limits(self) -> Limits {
  Limits { min_voltage: @min_voltage, max_voltage: @max_voltage, max_current: @max_current }
}

const unsolved: u8 = 1
const bad_input: u8 = 2
const output_lost: u8 = 3
const outside_limits: u8 = 4

fn stop(exit_code: u8, message: Str) -> u8 {
  io.report(exit_code, "shaded-string: {system.unquoted_line(message)}")
}

fn main() -> u8 {
  // A report is only made of the solution for the file's own modules, at the steps that were asked.
  claim before report.describe(file, solution) {
    last module_file.parse returned parsed
      and identical(parsed, file)
      and last search.solve returned solved
      and identical(solved, solution)
  }

  claim before search.solve(modules, steps) {
    last module_file.parse returned parsed
      and identical(parsed.modules[..], modules)
      and any cli.read<Options>(_, _, _, _, _) returned options { options.steps == steps }
  }

  claim before module_file.parse(bytes) { last io.read returned saved and saved == bytes }

  // The search within the limits has those modules, that solution and the limits that were asked.
  claim before limited.solve(modules, solution, limits) {
    last module_file.parse returned parsed
      and identical(parsed.modules[..], modules)
      and last search.solve returned solved
      and identical(solved, solution)
      and any cli.read<Options>(_, _, _, _, _) returned options {
        options.min_voltage == limits.min_voltage
          and options.max_voltage == limits.max_voltage
          and options.max_current == limits.max_current
      }
  }

  // Its outcome is what's reported, and only its finding none is reported as no point.
  claim before report.describe_limited(_, _, outcome) {
    last limited.solve returned found and found is some(best) and identical(best, outcome)
  }

  claim before report.describe_no_point(_) { last limited.solve returned found and found is none }

  options = cli.read<Options>("shaded-string") catch e { return cli.report(e) }
  if options.min_voltage is some(lowest)
      and options.max_voltage is some(highest)
      and lowest >= highest {
    return cli.report(cli.invalid("shaded-string", "--min-voltage must be below --max-voltage"))
  }

  contents = io.read(options.file.path()) catch e { return stop(bad_input, "{e}") }
  file = module_file.parse(contents) catch e { return stop(bad_input, e.message()) }
  solution = search.solve(file.modules, options.steps) catch e {
    return stop(unsolved, report.describe_failure(file, e))
  }

  limits = options.limits()
  text = if limits == Limits {} {
    report.describe(file, solution)
  } else {
    found = limited.solve(file.modules, solution, limits) catch e {
      return stop(unsolved, report.describe_failure(file, e))
    }

    outcome = found else return stop(outside_limits, report.describe_no_point(solution))
    report.describe_limited(file, solution, outcome)
  }

  io.with_stdout(print => print(text)) catch e {
    return stop(output_lost, "the report is incomplete: {e}")
  }

  0
}
