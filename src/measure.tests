import colors
import ./trace { Trace, Units }

fn dye_on_line(units: Units) -> StripDye {
  StripDye { name: "Red", color: colors.rgb(255, 0, 0), trace: Trace(units, 50) }
}

expect Height.of([dye_on_line(0)]) is none

// A single unit lies in the line's top cell, and four are spread evenly over it.
test "a height is the mean of the units, and not of the dyes" {
  expect Height.of([dye_on_line(1)])?.mm == 0.75
  expect Height.of([dye_on_line(1), dye_on_line(4)])?.mm == 0.15
}

expect [0.49, 0.5, 1.5, 2.5].map(mm => Height { mm }.whole_mm()) == [0, 1, 2, 3]
