import ./helpers { Sample, linear, modules_of, panel, unsolvable }

fn peaks_of(powers: [F64]) -> List<Int> {
  points = powers.map(power => Point { current: 1.0, voltage: power, power })
  var peaks = List<Int>()
  for index in 0..points.size {
    if is_peak(points, index) { peaks.push(index) }
  }

  peaks
}

test "the scan runs evenly from no current to the largest light current" {
  points = scan([panel(2.0), panel(8.0), panel(4.0)], 4)
  expect points.map(point => point.current) == [0.0, 2.0, 4.0, 6.0, 8.0]
}

test "a module with no bracket stops the scan" {
  expect scan([panel(9.0), unsolvable()], 4) fails series.SolveError.no_bracket(1, _)
}

test "peaks are found in the middle, at the ends and on level ground" {
  expect peaks_of([0.0, 3.0, 1.0, 2.0, 0.0]) == [1, 3]
  expect peaks_of([0.0, -1.0, 2.0]) == [0, 2]
  expect peaks_of([0.0, 2.0, 2.0, 2.0, 1.0]) == [1]
  expect peaks_of([0.0, 0.0]) == [0]
}

// The curve can rise above both of two equal points, so a run that the scan rises to is refined.
test "a level run is a peak after a rise, whatever follows it, and never after a fall" {
  expect peaks_of([0.0, 2.0, 2.0, 3.0]) == [1, 3]
  expect peaks_of([3.0, 2.0, 2.0, 1.0]) == [0]
}

test "the highest of equal points is the first" {
  points = [0.0, 5.0, 1.0, 5.0].map(power => Point { current: 1.0, voltage: power, power })
  expect find_highest(points) == 1
}

test "the ceiling is the most that a step's last current and first voltage give" {
  // The voltages are 40, 30, 20, 10 and 0, and the true peak is 40 W.
  expect power_ceiling(scan([linear(4.0, 10.0)], 4)).is_near(60.0, 1e-12)
}

test "a fine scan never passes a coarse scan's ceiling" (samples: [Sample; 3], steps: u8) {
  modules = modules_of(samples)
  ceiling = power_ceiling(scan(modules, Int(steps) % 20 + 1))
  expect scan(modules, 101).all(point => point.power <= ceiling)
}
