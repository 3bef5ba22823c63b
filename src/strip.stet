// One pen's ink on one strip, as a liquid climbs it.
import colors { Color }
import ./lab { Ingredient, Lab, Minutes }
import ./trace { Trace, Units, cells_per_mm, ink_line, ink_top, units_per_line }

// The strip ends 10 cm above the ink line.
pub const height = ink_line + 100 * cells_per_mm

pub type Seconds = Int where 0 <= it <= 1440 * 60

// Returns how many cells are wet after `seconds`, in a liquid that takes `minutes` to reach the
// top. The square of the height grows steadily (Washburn's law), so the edge slows as it rises.
pub fn edge_at(minutes: Minutes, seconds: Seconds) -> Size {
  claim ink_top <= result <= height

  if seconds >= minutes * 60 { return height }

  growth = (height * height - ink_top * ink_top) * seconds / (minutes * 60)
  (ink_top * ink_top + growth).isqrt()
}

// Divides a line of ink among a recipe's dyes. What's left over from rounding one share down is
// carried to the next.
fn deal(recipe: [Ingredient]) -> List<Units> {
  require recipe.size > 0
  claim result.size == recipe.size
  claim result.sum() == units_per_line

  whole = recipe.sum(ingredient => Int(ingredient.parts))
  var shares = List<Units>(), carry = 0
  for at, ingredient in recipe {
    invariant 0 <= carry < whole
    invariant shares.sum() * whole + carry
      == units_per_line * recipe[..at].sum(earlier => Int(earlier.parts))

    due = units_per_line * ingredient.parts + carry
    shares.push(due / whole)
    carry = due % whole
  }

  shares
}

pub data Band { dye: Text, color: Color, trace: Trace }

pub type Strip {
  minutes: Minutes,
  pub readonly seconds: Seconds,
  pub readonly edge: Size,  // The first dry cell.
  pub readonly bands: List<Band>,
}
  // The whole line of ink is always on the strip.
  claim @bands.sum(band => Int(band.trace.units)) == units_per_line
  // Every dye's layers end at the wet edge.
  claim every band in @bands { band.trace.edge() == @edge }

// Counts each dye, cell by cell.
spec fn Strip.amounts(self) -> [Int] {
  @bands.map(band => band.trace.wet.sum() + band.trace.fixed.sum())
}

// Returns a strip that has just been stood in a liquid. `pen` and `liquid` are positions in `lab`.
pub fn Strip.new(lab: Lab, pen: Size, liquid: Size) -> Strip {
  recipe = lab.pens[pen].recipe
  shares = deal(recipe)
  var bands = List<Band>()
  for at, units in shares {
    dye = recipe[at].dye
    bands.push(Band { dye: dye.name, color: dye.color, trace: Trace(units, dye.clings[liquid]) })
  }

  Strip { minutes: lab.liquids[liquid].minutes, seconds: 0, edge: ink_top, bands }
}

// Lets the liquid climb until the clock shows `stop`.
pub fn Strip.run_until(edit self, stop: Seconds) {
  require stop >= @seconds
  claim @seconds == stop

  // No dye turns into another.
  claim @amounts() == (old self).amounts()

  while @seconds < stop { @tick() }
}

fn Strip.tick(edit self) {
  claim @seconds == old @seconds + 1
  claim @amounts() == (old self).amounts()

  @seconds += 1
  cells = Size(edge_at(@minutes, @seconds) - @edge)
  for edit band in @bands { band.trace.climb(cells) }
  @edge += cells
}
