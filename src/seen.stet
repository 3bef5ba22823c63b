// The bands that a student sees on a strip, where the palest dyes vanish and close ones run
// together.
import ./compare { difference }
import ./look { Look, Palette, white }
import ./measure { Height }
import ./strip { Strip, StripDye }
import ./trace { cells_per_mm, ink_line }

// Dyes whose heights in the key differ by no more than this look like one band.
const joining_mm = 5

// A gap has to be this many of the 255 levels of gray lighter than the ink on each side of it.
const gap_levels = 5

// One dye, or several that are too close together to tell apart.
pub data Band { dyes: List<StripDye> }

pub fn Band.name(self) -> Text { @dyes.map(dye => dye.name).join(" + ") }

pub fn Band.height(self) -> Height { height_of(@dyes) }

fn height_of(kept: [StripDye]) -> Height { Height.of(kept) else panic("a kept dye has units") }

// Returns the bands that a student may see on a strip, from the top down.
pub fn bands(strip: Strip, palette: Palette) -> List<Band> {
  // There's always a lowest band to name.
  claim result.size > 0

  // A dye that shows, at the bench or on the sheet, is neither left out nor repeated.
  claim every dye in strip.dyes {
    if shows(dye, :color) or shows(dye, palette) {
      times_in(result, dye) == strip.dyes.count(other => other == dye)
    }
  }

  // Nobody is asked for a dye that shows in neither, unless that would leave none.
  claim if strip.dyes.any(dye => shows_anywhere(dye, palette)) {
    every dye in strip.dyes {
      if not shows_anywhere(dye, palette) { times_in(result, dye) == 0 }
    }
  }

  // The key's order isn't always by height, since a dye of a few units can outrun its cling.
  join_close(kept_dyes(strip, palette)).sorted_by(band => -band.height().mm)
}

spec fn times_in(seen: [Band], dye: StripDye) -> Int {
  seen.sum(band => band.dyes.count(other => other == dye))
}

fn shows(dye: StripDye, palette: Palette) -> Bool {
  difference(Look.alone(dye).printed_in(palette), Look.blank()) > 0
}

// A dye that's too pale to score in gray may still be seen there, so the bench counts too.
fn shows_anywhere(dye: StripDye, palette: Palette) -> Bool {
  shows(dye, :color) or shows(dye, palette)
}

fn kept_dyes(strip: Strip, palette: Palette) -> List<StripDye> {
  claim result.size > 0
  claim if strip.dyes.any(dye => shows_anywhere(dye, palette)) {
    every dye in strip.dyes {
      result.count(other => other == dye)
        == if shows_anywhere(dye, palette) { strip.dyes.count(other => other == dye) } else { 0 }
    }
  }

  dyes = strip.by_cling()

  // Sorting neither loses nor repeats a dye. The prover can find this, but only by a long search.
  prove every dye in strip.dyes {
    dyes.count(other => other == dye) == strip.dyes.count(other => other == dye)
  }

  showing = dyes.filter(dye => shows_anywhere(dye, palette))
  if showing.is_empty() { dyes.filter(dye => dye.trace.units > 0) } else { showing }
}

fn join_close(dyes: [StripDye]) -> List<Band> {
  claim if dyes.size > 0 { result.size > 0 }
  claim every dye: StripDye { times_in(result, dye) == dyes.count(other => other == dye) }

  var joined = List<Band>()
  for at, dye in dyes {
    invariant every one: StripDye {
      times_in(joined, one) == dyes[..at].count(other => other == one)
    }

    if at > 0 and are_close(dyes[at - 1], dye) {
      joined[joined.size - 1].dyes.push(dye)
    } else {
      joined.push(Band { dyes: [dye] })
    }
  }

  joined
}

fn are_close(a: StripDye, b: StripDye) -> Bool {
  (height_of([a]).whole_mm() - height_of([b]).whole_mm()).abs() <= joining_mm
}

// Could a student miss this band because her sheet is gray?
pub fn Band.is_faint(self, palette: Palette) -> Bool {
  palette is :gray and not @dyes.any(dye => shows(dye, :gray))
}

// Returns the bands that a student could take for the lowest, from the bottom up.
pub fn possibly_lowest(seen: [Band], palette: Palette) -> List<Band> {
  highest = seen.find_last_where(band => not band.is_faint(palette)) else 0
  seen[highest..].reversed()
}

// Does neither color nor a gap part this band from the one above it? `look` is their whole strip.
pub fn Band.runs_into(self, above: Band, look: Look, palette: Palette) -> Bool {
  shares_color = @dyes.any(dye => above.dyes.any(other => other.color == dye.color))
  if palette is :color and not shares_color { return false }

  between = look.cells[@middle_cell()..above.middle_cell()]
  not has_gap(between.map(color => Int(color.printed_in(:gray).red)))
}

// Returns the cell that starts at the band's printed height.
fn Band.middle_cell(self) -> Int { ink_line + @height().whole_mm() * cells_per_mm }

// Is any of these grays white, or plainly lighter than both one before it and one after it?
fn has_gap(levels: [Int]) -> Bool {
  for at, level in levels {
    darker = level - gap_levels
    if levels[..at].any(below => below <= darker)
        and levels[at + 1..].any(above => above <= darker) {
      return true
    }
  }

  levels.has(white.red)
}
