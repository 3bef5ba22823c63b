import ./helpers { look_of }

const black_ink = "1 part cyan, 1 part magenta, 1 part yellow"

test "a mixture starts as a black line on white paper" {
  for cell, color in look_of(black_ink, 0).cells {
    if 18 <= cell < 22 {
      expect color.red < 10 and color.green < 10 and color.blue < 10
    } else {
      expect color == white
    }
  }
}

test "black comes apart into its colors" {
  cells = look_of(black_ink, 600).cells
  (yellow, magenta, cyan) = (cells[60], cells[119], cells[216])
  expect yellow.red > 230 and yellow.green > 200 and yellow.blue < 80
  expect magenta.red > 200 and magenta.green < 100
  expect cyan.red < 60 and cyan.blue > 180
}

test "20,000 units in a cell have the dye's own color" {
  expect look_of("8 parts magenta, 92 parts filler", 0).cells[20]
    == Rgb { red: 0xe0, green: 0x30, blue: 0x90 }
}

test "a dye that doesn't cling reaches the wet edge, and stops there" {
  look = look_of("1 part cyan", each(1, 100, 599))
  expect look.cells[look.edge - 1] != white
  expect look.cells[look.edge..].all(color => color == white)
}

// This is the Beer-Lambert law in its other form, in which the dyes' absorbances add up.
fn light_through(layers: [(u8, Int)]) -> F64 {
  var absorbance = 0.0
  for (own, units) in layers {
    passed = max(colors.srgb_to_linear(F64(own) / 255.0), 0.02)
    absorbance -= passed.ln() * F64(units) / 20_000.0
  }

  255.0 * colors.linear_to_srgb((-absorbance).exp())
}

test "every dye in a pen adds to the color of each cell that it's in" {
  recipe =
    "1 part cyan, 2 parts magenta, 3 parts yellow, 1 part green, 1 part quick magenta, 1 part soot"
  var climbing = Strip(helpers.lab_of([recipe, recipe]), 0, 0)
  climbing.run_until(each(0, 5, 60, 600))
  for cell, color in Look.of(climbing).cells {
    dyes = climbing.dyes.map(dye => (dye.color, dye.trace.units_in(cell)))
    expect (F64(color.red) - light_through(dyes.map(dye => (dye.0.red(), dye.1)))).abs() < 0.51
    expect (F64(color.green) - light_through(dyes.map(dye => (dye.0.green(), dye.1)))).abs() < 0.51
    expect (F64(color.blue) - light_through(dyes.map(dye => (dye.0.blue(), dye.1)))).abs() < 0.51
  }
}

fn gray(level: u8) -> Rgb { Rgb { red: level, green: level, blue: level } }

expect Rgb { red: 0xf0, green: 0x3c, blue: 0x8c }.printed_in(:gray) == gray(0x86)
expect Rgb { red: 0x18, green: 0xa8, blue: 0xe8 }.printed_in(:gray) == gray(0x9e)

test "every gray stays as it is, from black to white" {
  for level in 0..=255 { expect gray(u8(level)).printed_in(:gray) == gray(u8(level)) }
}

// This is the sRGB standard's own formula. The level may be between two whole ones.
fn standard_light(level: F64) -> F64 {
  share = level / 255.0
  if share <= 0.04045 { share / 12.92 } else { ((share + 0.055) / 1.055).pow(2.4) }
}

test "a color becomes the nearest gray that gives the same light" (color: Rgb) {
  light = 0.2126 * standard_light(F64(color.red))
    + 0.7152 * standard_light(F64(color.green))
    + 0.0722 * standard_light(F64(color.blue))
  level = color.printed_in(:gray).red
  expect color.printed_in(:gray) == gray(level)
  expect standard_light(F64(level) - 0.5) <= light <= standard_light(F64(level) + 0.5)
}
