// One pen's ink on one strip, as a liquid climbs it.
import colors { Color }
import ./lab { Ingredient, Lab, Minutes }
import ./stopwatch { Seconds }
import ./trace { Cling, Trace, Units, cells_per_mm, ink_line, ink_top, units_per_line }

// The strip ends 10 cm above the ink line.
pub const height = ink_line + 100 * cells_per_mm

// Returns how many cells are wet after `seconds`, in a liquid that takes `minutes` to reach the
// top. The square of the height grows steadily (Washburn's law), so the edge slows as it rises.
pub fn edge_at(minutes: Minutes, seconds: Seconds) -> Size {
  claim ink_top <= result <= height
  claim if seconds == 0 { result == ink_top }
  claim (result == height) == (seconds >= minutes * 60)

  if seconds >= minutes * 60 { return height }

  growth = (height * height - ink_top * ink_top) * seconds / (minutes * 60)
  (ink_top * ink_top + growth).isqrt()
}

// Is this the dye's share of a line of ink, to within one unit?
spec fn is_share(units: Int, recipe: [Ingredient], at: Int) -> Bool {
  whole = recipe.sum(ingredient => Int(ingredient.parts))
  0 <= at < recipe.size and -whole < units * whole - units_per_line * recipe[at].parts < whole
}

// Divides a line of ink among a recipe's dyes. What's left over from rounding one share down is
// carried to the next.
fn share_out(recipe: [Ingredient]) -> List<Units> {
  require recipe.size > 0
  claim result.size == recipe.size
  claim result.sum() == units_per_line
  claim every at, share in result { is_share(share, recipe, at) }

  whole = recipe.sum(ingredient => Int(ingredient.parts))
  var shares = List<Units>(), carry = 0
  for at, ingredient in recipe {
    invariant 0 <= carry < whole
    invariant shares.sum() * whole + carry
      == units_per_line * recipe[..at].sum(earlier => Int(earlier.parts))

    due = units_per_line * ingredient.parts + carry
    shares.push(due / whole)
    carry = due % whole
  }

  shares
}

// One of a pen's dyes, as it lies on the strip.
pub data StripDye { name: Text, color: Color, trace: Trace }

pub type Strip {
  minutes: Minutes,
  pub readonly seconds: Seconds,
  pub readonly edge: Size,  // The first dry cell.
  pub readonly dyes: List<StripDye>,
}
  // The whole line of ink is always on the strip.
  claim @dyes.sum(dye => Int(dye.trace.units)) == units_per_line
  // Every dye's layers end at the wet edge.
  claim every dye in @dyes { dye.trace.edge() == @edge }
  // The edge is where the liquid has reached by the strip's clock.
  claim @edge == edge_at(@minutes, @seconds)

// Counts each dye, cell by cell.
spec fn Strip.amounts(self) -> [Int] {
  @dyes.map(dye => dye.trace.wet.sum() + dye.trace.fixed.sum())
}

spec fn Strip.identities(self) -> [(Text, Color, Cling)] {
  @dyes.map(dye => (dye.name, dye.color, dye.trace.cling))
}

// Returns one dye as its line is drawn, or none if that would panic. Only claims use this.
fn drawn(recipe: [Ingredient], at: Size, liquid: Size) -> Trace? {
  Trace(share_out(recipe)[at], recipe[at].dye.clings[liquid])
}

// Returns a strip that has just been stood in a liquid. `pen` and `liquid` are positions in `lab`.
pub fn Strip.new(lab: Lab, pen: Size, liquid: Size) -> Strip {
  claim result.seconds == 0 and result.minutes == lab.liquids[liquid].minutes

  // It has just the pen's dyes, in the recipe's shares, and they cling as they do in this liquid.
  claim result.dyes.size == lab.pens[pen].recipe.size
  claim every at, dye in result.dyes {
    listed = lab.pens[pen].recipe[at].dye
    dye.name == listed.name
      and dye.color == listed.color
      and dye.trace.cling == listed.clings[liquid]
      and is_share(dye.trace.units, lab.pens[pen].recipe, at)
  }

  // The pen's name and its place in the list make no difference.
  claim every at, dye in result.dyes { drawn(lab.pens[pen].recipe, at, liquid) == dye.trace }

  recipe = lab.pens[pen].recipe
  shares = share_out(recipe)
  var dyes = List<StripDye>()
  for at, units in shares {
    listed = recipe[at].dye
    dyes.push(StripDye {
      name: listed.name,
      color: listed.color,
      trace: Trace(units, listed.clings[liquid]),
    })
  }

  Strip { minutes: lab.liquids[liquid].minutes, seconds: 0, edge: ink_top, dyes }
}

// Returns the dyes in the key's order, in which the one that clings least is first.
pub fn Strip.by_cling(self) -> List<StripDye> { @dyes.sorted_by(dye => Int(dye.trace.cling)) }

// Lets the liquid climb until the clock shows `stop`.
pub fn Strip.run_until(edit self, stop: Seconds) {
  require stop >= @seconds
  claim @seconds == stop

  // No dye turns into another.
  claim @amounts() == (old self).amounts()

  // Each dye stays the same one, in the same liquid.
  claim @minutes == old @minutes and @identities() == (old self).identities()

  // Stopping to look at a strip doesn't change how it goes on.
  claim every fresh: Strip {
    if after(fresh, old @seconds) == old self { after(fresh, stop) == self }
  }

  while @seconds < stop { @tick() }
}

// Returns a strip after that many ticks, or none if one of them would panic.
pub spec fn after(fresh: Strip, seconds: Int) -> Strip? {
  if seconds <= 0 { fresh } else { ticked(try after(fresh, seconds - 1)) }
}

fn ticked(strip: Strip) -> Strip? {
  var next = copy strip
  next.tick()
  next
}

fn Strip.tick(edit self) {
  claim @seconds == old @seconds + 1
  claim @amounts() == (old self).amounts()
  claim @minutes == old @minutes and @identities() == (old self).identities()

  @seconds += 1
  cells = Size(edge_at(@minutes, @seconds) - @edge)
  for edit dye in @dyes { dye.trace.climb(cells) }
  @edge += cells
}
