type Step = settle | rise | drift

fn after_rising(cling: Cling, cells: Int) -> Trace {
  var trace = Trace.new(units_per_line, cling)
  for _ in 0..cells {
    trace.settle()
    trace.rise()
  }

  trace
}

// Unlike a height in the key, this one may be below the ink line.
pub fn height_of(trace: Trace) -> F64 { trace.total_height_mm() / F64(trace.units) }

test "no steps lose or create dye" (units: Units, cling: Cling, steps: List<Step>) {
  var trace = Trace.new(units, cling)
  for step in steps {
    match step {
      :settle => trace.settle()
      :rise => trace.rise()
      :drift => trace.drift()
    }

    var total = 0
    for cell in 0..trace.edge() { total += trace.units_in(cell) }
    expect total == units
  }
}

test "a band climbs by the share of the dye that doesn't cling" {
  cling = each(0, 1, 25, 50, 80, 99, 100)
  trace = after_rising(cling, 100 * cells_per_mm)
  expect (height_of(trace) - F64(100 - cling)).abs() < 0.1
}

test "a dye that clings completely stays on the line" {
  var trace = after_rising(100, 50)
  trace.drift()
  expect trace.fixed[ink_bottom..ink_top] == [250_000, 250_000, 250_000, 250_000]
}

test "drifting flattens a band without moving it" {
  sharp = after_rising(50, 100)
  var blurred = copy sharp
  for _ in 0..600 { blurred.drift() }
  expect (blurred.wet.max() else 0) < (sharp.wet.max() else 0)
  expect (height_of(blurred) - height_of(sharp)).abs() < 0.01
}
