// Heights above the ink line, as the key gives them.
import ./strip { StripDye }

pub type Height { pub readonly mm: F64 }

// Returns the mean height of all these dyes' units, or none if they have no units.
pub fn Height.of(dyes: [StripDye]) -> Height? {
  units = dyes.sum(dye => Int(dye.trace.units))
  if units == 0 { return none }

  // Drift can leave the middle of a dye that hardly climbs a hair below the line.
  Height { mm: max(dyes.sum(dye => dye.trace.total_height_mm()) / F64(units), 0.0) }
}

// Returns the number that the key prints.
pub fn Height.whole_mm(self) -> Int { @mm.round().to_int() else panic("a height is on the strip") }
