import ./helpers { look_afresh, look_of }
import ./lab
import ./stopwatch { Seconds }

fn is_told_apart(a: Str, b: Str, seconds: Seconds = 600) -> Bool {
  (first, second) = (look_of(a, seconds), look_of(b, seconds))
  expect difference(first, second) == difference(second, first)
  difference(first, second) >= points_needed
}

test "a band of another color, at another height, or that one pen lacks, tells pens apart" {
  expect is_told_apart("1 part magenta", "1 part green")
  expect is_told_apart("1 part magenta", "1 part quick magenta")
  expect is_told_apart("1 part magenta", "4 parts magenta, 1 part yellow")
  expect is_told_apart("1 part magenta", "9 parts magenta, 1 part soot")
}

test "different recipes that look the same aren't told apart" {
  expect not is_told_apart("1 part magenta", "1 part magenta's double")
  expect not is_told_apart("1 part magenta, 2 parts cyan", "20 parts cyan, 10 parts magenta")
  expect not is_told_apart("10 parts magenta, 10 parts cyan", "11 parts magenta, 10 parts cyan")
  expect not is_told_apart("1 part magenta", "1000 parts magenta, 1 part green")
}

test "a thin, vivid band of a light color shows against blank paper" {
  expect is_told_apart("1 part aqua", "1 part filler", 30)
}

test "a waterproof line of a deep color is told from a black one" {
  listed = lab.parse("""
    liquid Water: 1 minute
    dye Soot: black, 100% in water
    dye Paint: {each("#f40000", "#00f400", "#0000f4")}, 100% in water
    pen Black: 1 part soot
    pen Colored: 1 part paint
    """)
  (black, colored) = (look_afresh(listed, 0, 0, 30), look_afresh(listed, 1, 0, 30))
  expect difference(black, colored) >= points_needed
}

test "a band that's only 3 mm higher isn't enough" {
  expect not is_told_apart("1 part magenta", "1 part nudged magenta")
}

test "black inks are only told apart once they have separated" {
  first = "1 part cyan, 1 part magenta, 1 part yellow"
  second = "1 part cyan, 1 part quick magenta, 1 part yellow"
  expect not is_told_apart(first, second, 0)
  expect is_told_apart(first, second, 120)
}

test "a line of black against white earns the points that its size and contrast give" {
  // Printed black is 67.9 hundredths from white, or 62.9 beyond the least. The line is 2 mm thick.
  expect difference(look_of("1 part soot", 0), Look.blank()) == (2 * 629 * 629 / 100).isqrt()
  expect difference(look_of("1 part filler"), Look.blank()) == 0
}
