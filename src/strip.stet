// One pen's ink on one strip, as a liquid climbs it.
import colors { Color }
import ./lab { Ingredient, Lab, Minutes }
import ./trace { Cling, Trace, Units, cells_per_mm, ink_line, ink_top, units_per_line }

// The strip ends 10 cm above the ink line.
pub const height = ink_line + 100 * cells_per_mm

pub type Seconds = Int where 0 <= it <= 1440 * 60

// Returns how many cells are wet after `seconds`, in a liquid that takes `minutes` to reach the
// top. The square of the height grows steadily (Washburn's law), so the edge slows as it rises.
pub fn edge_at(minutes: Minutes, seconds: Seconds) -> Size {
  claim ink_top <= result <= height
  claim if seconds == 0 { result == ink_top }
  claim (result == height) == (seconds >= minutes * 60)

  if seconds >= minutes * 60 { return height }

  growth = (height * height - ink_top * ink_top) * seconds / (minutes * 60)
  (ink_top * ink_top + growth).isqrt()
}

// Is this the dye's share of a line of ink, to within one unit?
spec fn is_share(units: Int, recipe: [Ingredient], at: Int) -> Bool {
  whole = recipe.sum(ingredient => Int(ingredient.parts))
  0 <= at < recipe.size and -whole < units * whole - units_per_line * recipe[at].parts < whole
}

// Divides a line of ink among a recipe's dyes. What's left over from rounding one share down is
// carried to the next.
fn deal(recipe: [Ingredient]) -> List<Units> {
  require recipe.size > 0
  claim result.size == recipe.size
  claim result.sum() == units_per_line
  claim every at, share in result { is_share(share, recipe, at) }

  whole = recipe.sum(ingredient => Int(ingredient.parts))
  var shares = List<Units>(), carry = 0
  for at, ingredient in recipe {
    invariant 0 <= carry < whole
    invariant shares.sum() * whole + carry
      == units_per_line * recipe[..at].sum(earlier => Int(earlier.parts))

    due = units_per_line * ingredient.parts + carry
    shares.push(due / whole)
    carry = due % whole
  }

  shares
}

pub data Band { dye: Text, color: Color, trace: Trace }

pub type Strip {
  minutes: Minutes,
  pub readonly seconds: Seconds,
  pub readonly edge: Size,  // The first dry cell.
  pub readonly bands: List<Band>,
}
  // The whole line of ink is always on the strip.
  claim @bands.sum(band => Int(band.trace.units)) == units_per_line
  // Every dye's layers end at the wet edge.
  claim every band in @bands { band.trace.edge() == @edge }
  // The edge is where the liquid has reached by the strip's clock.
  claim @edge == edge_at(@minutes, @seconds)

// Counts each dye, cell by cell.
spec fn Strip.amounts(self) -> [Int] {
  @bands.map(band => band.trace.wet.sum() + band.trace.fixed.sum())
}

spec fn Strip.dyes(self) -> [(Text, Color, Cling)] {
  @bands.map(band => (band.dye, band.color, band.trace.cling))
}

// Returns one dye as its line is drawn, or none if that would panic. Only claims use this.
fn drawn(recipe: [Ingredient], at: Size, liquid: Size) -> Trace? {
  Trace(deal(recipe)[at], recipe[at].dye.clings[liquid])
}

// Returns a strip that has just been stood in a liquid. `pen` and `liquid` are positions in `lab`.
pub fn Strip.new(lab: Lab, pen: Size, liquid: Size) -> Strip {
  claim result.seconds == 0 and result.minutes == lab.liquids[liquid].minutes

  // It has just the pen's dyes, in the recipe's shares, and they cling as they do in this liquid.
  claim result.bands.size == lab.pens[pen].recipe.size
  claim every at, band in result.bands {
    dye = lab.pens[pen].recipe[at].dye
    band.dye == dye.name
      and band.color == dye.color
      and band.trace.cling == dye.clings[liquid]
      and is_share(band.trace.units, lab.pens[pen].recipe, at)
  }

  // The pen's name and its place in the list make no difference.
  claim every at, band in result.bands { drawn(lab.pens[pen].recipe, at, liquid) == band.trace }

  recipe = lab.pens[pen].recipe
  shares = deal(recipe)
  var bands = List<Band>()
  for at, units in shares {
    dye = recipe[at].dye
    bands.push(Band { dye: dye.name, color: dye.color, trace: Trace(units, dye.clings[liquid]) })
  }

  Strip { minutes: lab.liquids[liquid].minutes, seconds: 0, edge: ink_top, bands }
}

// Returns the dyes in the key's order, in which the one that clings least is first.
pub fn Strip.by_cling(self) -> List<Band> { @bands.sorted_by(band => Int(band.trace.cling)) }

// Lets the liquid climb until the clock shows `stop`.
pub fn Strip.run_until(edit self, stop: Seconds) {
  require stop >= @seconds
  claim @seconds == stop

  // No dye turns into another.
  claim @amounts() == (old self).amounts()

  // Each band stays the same dye, in the same liquid.
  claim @minutes == old @minutes and @dyes() == (old self).dyes()

  // Stopping to look at a strip doesn't change how it goes on.
  claim every fresh: Strip {
    if after(fresh, old @seconds) == old self { after(fresh, stop) == self }
  }

  while @seconds < stop { @tick() }
}

// Returns a strip after that many ticks, or none if one of them would panic.
pub spec fn after(fresh: Strip, seconds: Int) -> Strip? {
  if seconds <= 0 { fresh } else { ticked(try after(fresh, seconds - 1)) }
}

fn ticked(strip: Strip) -> Strip? {
  var next = copy strip
  next.tick()
  next
}

fn Strip.tick(edit self) {
  claim @seconds == old @seconds + 1
  claim @amounts() == (old self).amounts()
  claim @minutes == old @minutes and @dyes() == (old self).dyes()

  @seconds += 1
  cells = Size(edge_at(@minutes, @seconds) - @edge)
  for edit band in @bands { band.trace.climb(cells) }
  @edge += cells
}
