// What a strip looks like. The comparison and every picture take their colors from here.
import colors { Color }
import ./strip { Strip, StripDye, height }

// A cell with this much of one dye has exactly the color that the lab file gives it.
const full_color_units = 20_000.0

// No real dye stops all the light. Without this, a trace of a pure color would look like a lot.
const least_light = 0.02

// Even black print reflects some 3% of the light, so no channel looks darker than this on paper.
// Oklab would count the shades below it as far apart.
const printed_black: u8 = 0x33

pub data Rgb { red: u8, green: u8, blue: u8 }

pub const white = Rgb { red: 255, green: 255, blue: 255 }

// What a worksheet is printed in.
pub type Palette = color | gray

pub spec fn Rgb.is_gray(self) -> Bool { @red == @green and @green == @blue }

// In gray, a color becomes the one that gives the same light.
pub fn Rgb.printed_in(self, palette: Palette) -> Rgb {
  claim if palette is :gray { result.is_gray() } else { result == self }
  claim if self == white { result == white }

  if palette is :color or self == white { return self }

  level = level_of(0.2126 * light_of(@red) + 0.7152 * light_of(@green) + 0.0722 * light_of(@blue))
  Rgb { red: level, green: level, blue: level }
}

// Undoes the sRGB curve, which `level_of` puts back.
fn light_of(level: u8) -> F64 { colors.srgb_to_linear(F64(level) / 255.0) }

fn level_of(light: F64) -> u8 {
  u8((colors.linear_to_srgb(light) * 255.0).round().to_int_clamped(0, 255))
}

// A color in Oklab, in thousandths. Equal distances there look about equally different.
pub data Shade { lightness: i16, green_to_red: i16, blue_to_yellow: i16 }

pub fn shade_of(color: Rgb) -> Shade {
  (lightness, a, b) = colors.rgb(
    max(color.red, printed_black),
    max(color.green, printed_black),
    max(color.blue, printed_black),
  ).to_oklab()
  Shade {
    lightness: thousandths(lightness),
    green_to_red: thousandths(a),
    blue_to_yellow: thousandths(b),
  }
}

fn thousandths(value: F64) -> i16 { i16((value * 1000.0).round().to_int_clamped(-1000, 1000)) }

// The color of each cell of a strip, from the bottom up. The shades are the same colors, converted
// once because a strip is compared with every other.
pub type Look {
  pub readonly edge: Size,
  pub readonly cells: List<Rgb>,
  pub readonly shades: List<Shade>,
}
  claim @cells.size == height and @shades.size == height
  claim every cell in 0..height { @shades[cell] == shade_of(@cells[cell]) }
  // No color is ahead of the wet edge.
  claim every cell, color in @cells {
    if cell >= @edge { color == white }
  }

pub fn Look.of(strip: Strip) -> Look {
  claim result.edge == strip.edge

  cells = List.filled_by(height, cell => color_of(strip.dyes, cell))
  Look { edge: strip.edge, shades: cells.map(color => shade_of(color)), cells }
}

// Returns how a strip would look with just this dye on it, lying where it does.
pub fn Look.alone(dye: StripDye) -> Look {
  dyes = [dye]
  cells = List.filled_by(height, cell => color_of(dyes, cell))
  Look { edge: dye.trace.edge(), shades: cells.map(color => shade_of(color)), cells }
}

// Returns a strip with no ink on it.
pub fn Look.blank() -> Look {
  Look { edge: 0, cells: List.filled(height, white), shades: List.filled(height, shade_of(white)) }
}

pub fn Look.printed_in(self, palette: Palette) -> Look {
  claim result.edge == @edge
  claim every cell, color in result.cells { color == @cells[cell].printed_in(palette) }
  claim if palette is :color { result == self }

  if palette is :color { return self }

  cells = @cells.map(color => color.printed_in(palette))
  Look { edge: @edge, shades: cells.map(color => shade_of(color)), cells }
}

fn color_of(dyes: [StripDye], cell: Size) -> Rgb {
  if dyes.all(dye => dye.trace.units_in(cell) == 0) { return white }

  Rgb {
    red: brightness(dyes, cell, color => color.red()),
    green: brightness(dyes, cell, color => color.green()),
    blue: brightness(dyes, cell, color => color.blue()),
  }
}

// Each dye lets through a share of the light that the others leave (the Beer-Lambert law), which is
// why a thick mixture looks black.
fn brightness(dyes: [StripDye], cell: Size, channel: fn(Color) -> u8) -> u8 {
  var light = 1.0
  for dye in dyes {
    passed = light_of(channel(dye.color))
    light *= max(passed, least_light).pow(F64(dye.trace.units_in(cell)) / full_color_units)
  }

  level_of(light)
}
