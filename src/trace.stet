// One dye on one strip of paper.
//
// The strip is a column of cells, each with two layers. Dye in the wet layer travels with the
// liquid, and dye in the fixed layer is held by the paper's fibers.

pub const cells_per_mm = 2

// Cells are counted up from the surface of the liquid. The ink line is centered on the bottom of
// this cell, and is 2 mm thick.
pub const ink_line = 10 * cells_per_mm
pub const ink_top = ink_line + cells_per_mm
const ink_bottom = ink_line - cells_per_mm

// Every pen's line of ink holds this much dye.
pub const units_per_line = 1_000_000

// In each second, one in this many of a cell's wet units drift into each neighboring cell.
const drift_divisor = 50

pub type Units = Int where 0 <= it <= units_per_line

// The percentage of a dye that the paper holds once it has settled.
pub type Cling = Int where 0 <= it <= 100

// The layers have cells only as far up as the paper is wet, so there's nowhere to put dye that is
// ahead of the wet edge.
pub type Trace {
  pub readonly units: Units,
  pub readonly cling: Cling,
  pub readonly wet: List<Int>,
  pub readonly fixed: List<Int>,
}
  claim @wet.size == @fixed.size
  // No dye is lost or created.
  claim @wet.sum() + @fixed.sum() == @units
  claim every count in @wet { count >= 0 }
  claim every count in @fixed { count >= 0 }

// Returns the dye as it lies at the moment when the liquid has wetted the ink line.
pub fn Trace.new(units: Units, cling: Cling) -> Trace {
  claim result.units == units and result.cling == cling and result.edge() == ink_top

  var fixed = List.filled(ink_bottom, 0)
  quarter = units / 4
  for count in [quarter, quarter, quarter, units - 3 * quarter] { fixed.push(count) }
  Trace { units, cling, wet: List.filled(ink_top, 0), fixed }
}

// Returns the number of wet cells, which is also the first dry one.
pub fn Trace.edge(self) -> Size { @wet.size }

// Returns the dye in both layers of a cell.
pub fn Trace.units_in(self, cell: Size) -> Int {
  claim result >= 0
  claim if cell >= @edge() { result == 0 }

  if cell < @edge() { @wet[cell] + @fixed[cell] } else { 0 }
}

// Runs one second, in which the liquid rises by `cells`.
pub fn Trace.climb(edit self, cells: Size) {
  claim @units == old @units and @edge() == (old self).edge() + cells
  claim @cling == old @cling

  @settle()
  for _ in 0..cells {
    @rise()
    @settle()
  }

  @drift()
}

// Moves dye between each cell's layers, until the paper holds its share.
fn Trace.settle(edit self) {
  claim @units == old @units and @edge() == (old self).edge()

  for cell in 0..@wet.size {
    total = @wet[cell] + @fixed[cell]
    held = (total * @cling + 50) / 100
    @fixed[cell] = held
    @wet[cell] = total - held
  }
}

// Lifts the liquid by one cell. Clean liquid comes in at the bottom, and clean paper is wetted at
// the top.
fn Trace.rise(edit self) {
  claim @units == old @units and @edge() == (old self).edge() + 1

  @wet.insert(0, 0)
  @fixed.push(0)
}

// Lets the wet dye drift for one second. This is what blurs the bands in a slow liquid.
fn Trace.drift(edit self) {
  claim @units == old @units and @edge() == (old self).edge()

  // Both flows between two cells come from their counts at the start of the second, or the bands
  // would creep one way.
  var from_below = (@wet.first() else return) / drift_divisor
  for cell in 1..@wet.size {
    invariant 0 <= from_below <= @wet[cell - 1]

    from_above = @wet[cell] / drift_divisor
    @wet[cell - 1] += from_above - from_below
    @wet[cell] += from_below - from_above
    from_below = from_above
  }
}

// Adds up how far each unit is above the ink line.
pub fn Trace.total_height_mm(self) -> F64 {
  var moment = 0.0
  for cell in 0..@edge() {
    moment += F64(@units_in(cell)) * (F64(cell - ink_line) + 0.5)
  }

  moment / F64(cells_per_mm)
}
