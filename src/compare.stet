// Whether a student could tell two strips apart by eye.
import ./look { Look, Rgb, Shade }
import ./strip { height }
import ./trace { cells_per_mm }

// A student wouldn't trust a smaller change of color than this, in thousandths of Oklab.
const least_change = 50

// Two real strips never line up exactly, so a color matches one that's this many cells away.
const slack = 2 * cells_per_mm

// Two strips can be told apart if they differ by this many points. That takes about 6 mm in which
// the change of color is three times the least, or a shorter stretch with a stronger change.
pub const points_needed = 25

// Returns the difference between two strips, in points: the root of the sum, over the millimeters,
// of the square of the change of color beyond the least, in hundredths. The squares make a sharp
// band count for more than the same dye smeared out, so a strip can be run for too long.
pub fn difference(a: Look, b: Look) -> Int {
  claim never panics
  claim result >= 0
  claim result == (squares_below(a, b, height) / (100 * cells_per_mm)).isqrt()

  // Points only come from a plain change of color, at the same height on both strips.
  claim if looks_alike(a, b) { result == 0 }

  var squares = 0
  for cell in 0..height {
    invariant if looks_alike(a, b) { squares == 0 }
    invariant squares == squares_below(a, b, cell)

    excess = max(mismatch(a, cell, b), mismatch(b, cell, a)) - least_change
    if excess > 0 { squares += excess * excess }
  }

  (squares / (100 * cells_per_mm)).isqrt()
}

// The sum that `difference` has reached at a height.
spec fn squares_below(a: Look, b: Look, cells: Int) -> Int {
  claim 0 <= result <= max(cells, 0) * (1 << 36)

  if not 0 < cells <= height { return 0 }

  excess = max(mismatch(a, cells - 1, b), mismatch(b, cells - 1, a)) - least_change
  squares_below(a, b, cells - 1) + if excess > 0 { excess * excess } else { 0 }
}

// It doesn't matter which of two strips is held up to the other.
pub proof fn is_symmetric(a: Look, b: Look) {
  claim difference(a, b) == difference(b, a)

  // Each height adds the same either way.
  prove every cells in 0..=height { squares_below(a, b, cells) == squares_below(b, a, cells) }
}

// Is there no height at which the two strips have plainly different colors?
pub spec fn looks_alike(a: Look, b: Look) -> Bool {
  every cell in 0..height {
    (is_black(a.cells[cell]) and is_black(b.cells[cell]))
      or distance(look.shade_of(a.cells[cell]), look.shade_of(b.cells[cell])) <= least_change
  }
}

// Would a student call this black, whatever the measure says?
spec fn is_black(color: Rgb) -> Bool {
  color.red <= 0x33 and color.green <= 0x33 and color.blue <= 0x33
}

// Returns how far the color of a cell is from the closest one at about that height on `other`.
fn mismatch(own: Look, cell: Size, other: Look) -> Int {
  require cell < height
  claim result <= distance(own.shades[cell], other.shades[cell])

  var closest = distance(own.shades[cell], other.shades[cell])
  for nearby in max(cell - slack, 0)..min(cell + slack + 1, height) {
    closest = min(closest, distance(own.shades[cell], other.shades[nearby]))
  }

  closest
}

// Oklab understates how far a vivid, light color such as cyan is from white paper, so its two color
// axes count double.
fn distance(a: Shade, b: Shade) -> Int {
  claim if a == b { result == 0 }

  lightness = Int(a.lightness) - b.lightness
  red = 2 * (Int(a.green_to_red) - b.green_to_red)
  yellow = 2 * (Int(a.blue_to_yellow) - b.blue_to_yellow)
  (lightness * lightness + red * red + yellow * yellow).isqrt()
}
