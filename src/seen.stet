// The bands that a student sees on a strip, where faint dyes vanish and close ones run together.
import ./compare { difference }
import ./look { Look, Palette }
import ./strip { Band, Strip }

// Dyes whose heights in the key differ by no more than this look like one band.
const joining_mm = 5.0

pub data SeenBand { dyes: List<Band> }

pub fn SeenBand.name(self) -> Text { @dyes.map(band => band.dye).join(" + ") }

// Returns the mean height of all the band's units. Drift can leave that a hair below the line.
pub fn SeenBand.height_mm(self) -> F64 {
  units = @dyes.sum(dye => Int(dye.trace.units))
  max(@dyes.sum(dye => dye.trace.total_height_mm()) / F64(units), 0.0)
}

// Returns a strip's bands as it's printed, from the top down.
pub fn bands(strip: Strip, palette: Palette) -> List<SeenBand> {
  // There's always a lowest band to name.
  claim result.size > 0

  // A dye that shows is neither left out nor repeated.
  claim every dye in strip.bands {
    if shows(dye, palette) {
      times_in(result, dye) == strip.bands.count(other => other == dye)
    }
  }

  // Nobody is asked for a dye that doesn't show, unless none does.
  claim if strip.bands.any(dye => shows(dye, palette)) {
    every dye in strip.bands {
      if not shows(dye, palette) { times_in(result, dye) == 0 }
    }
  }

  // The key's order isn't always by height, since a dye of a few units can outrun its cling.
  join_close(kept_dyes(strip, palette)).sorted_by(band => -band.height_mm())
}

spec fn times_in(seen: [SeenBand], dye: Band) -> Int {
  seen.sum(band => band.dyes.count(other => other == dye))
}

fn shows(dye: Band, palette: Palette) -> Bool {
  difference(Look.alone(dye).printed_in(palette), Look.blank()) > 0
}

fn kept_dyes(strip: Strip, palette: Palette) -> List<Band> {
  claim result.size > 0
  claim if strip.bands.any(dye => shows(dye, palette)) {
    every dye in strip.bands {
      result.count(other => other == dye)
        == if shows(dye, palette) { strip.bands.count(other => other == dye) } else { 0 }
    }
  }

  dyes = strip.by_cling()
  showing = dyes.filter(dye => shows(dye, palette))
  prove every dye in strip.bands {
    dyes.count(other => other == dye) == strip.bands.count(other => other == dye)
  }

  prove every dye in strip.bands {
    every other in dyes {
      if other == dye { shows(other, palette) == shows(dye, palette) }
    }
  }

  prove every dye in strip.bands {
    if shows(dye, palette) {
      showing.count(other => other == dye) == dyes.count(other => other == dye)
    }
  }

  prove every dye in strip.bands {
    if not shows(dye, palette) { showing.count(other => other == dye) == 0 }
  }

  if showing.is_empty() { dyes.filter(dye => dye.trace.units > 0) } else { showing }
}

fn join_close(dyes: [Band]) -> List<SeenBand> {
  claim if dyes.size > 0 { result.size > 0 }
  claim every dye: Band { times_in(result, dye) == dyes.count(other => other == dye) }

  var joined = List<SeenBand>()
  for at, dye in dyes {
    invariant every one: Band {
      times_in(joined, one) == dyes[..at].count(other => other == one)
    }

    if at > 0 and are_close(dyes[at - 1], dye) {
      joined[joined.size - 1].dyes.push(dye)
    } else {
      joined.push(SeenBand { dyes: [dye] })
    }
  }

  joined
}

fn are_close(a: Band, b: Band) -> Bool { (printed_mm(a) - printed_mm(b)).abs() <= joining_mm }

// Returns a dye's height as the key prints it.
fn printed_mm(dye: Band) -> F64 {
  max(dye.trace.height_mm() else panic("a kept dye has units"), 0.0).round()
}
