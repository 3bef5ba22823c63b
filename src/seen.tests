import ./helpers { Portion, mixed_lab }
import ./lab { Lab }
import ./stopwatch { Seconds }
import ./trace

// Each dye is its color, which is also its name, then its cling and its parts.
fn lab_with(dyes: [(Str, Int, Int)]) -> Lab {
  mixture =
    dyes.map(((color, cling, parts)) => Portion { name: color, color, clings: [cling], parts })
  mixed_lab([mixture, mixture], climb_minutes: [1])
}

fn strip_of(dyes: [(Str, Int, Int)], seconds: Seconds = 60) -> Strip {
  var climbing = Strip(lab_with(dyes), 0, 0)
  climbing.run_until(seconds)
  climbing
}

fn seen_on(dyes: [(Str, Int, Int)], palette: Palette = :color) -> List<Text> {
  bands(strip_of(dyes), palette).map(band => "{band.name()} at {band.height().whole_mm()}")
}

// Both pairs are really 5.94 mm apart. The key prints the first as 49 and 44.
test "dyes 5 mm apart in the key are one band, and 6 mm apart are two" {
  expect seen_on([("blue", 56, 1), ("red", 50, 4)]) == ["red + blue at 48"]
  expect seen_on([("blue", 44, 1), ("red", 50, 4)]) == ["blue at 55", "red at 49"]
}

test "each dye is measured from the one before it, so a band can be wider than 5 mm" {
  expect seen_on([("red", 20, 1), ("gold", 24, 1), ("blue", 28, 1)]) == ["red + gold + blue at 75"]
}

test "a white or faint dye is left out, and doesn't join its neighbors" {
  (color, parts) = each(("white", 10_000), ("gold", 1))
  expect seen_on([("red", 20, 10_000), (color, 24, parts), ("blue", 28, 10_000)])
    == ["red at 79", "blue at 71"]
}

test "a pale dye that vanishes in gray is kept, and joins its neighbors" {
  dyes: List<(Str, Int, Int)> = [("red", 20, 1), ("yellow", 24, 1), ("blue", 28, 1)]
  expect seen_on(dyes, :color) == ["red + yellow + blue at 75"]
  expect seen_on(dyes, :gray) == ["red + yellow + blue at 75"]
}

test "if no dye shows alone, all that have units are kept" {
  expect seen_on([("red", 10, 1), ("white", 20, 1_000_000), ("#fefefe", 60, 1_000_000)])
    == ["white at 79", "#fefefe at 40"]
}

test "if every band is faint, any of them may be taken for the lowest" {
  seen = bands(strip_of([("yellow", 20, 1), ("white", 40, 1), ("#ffff20", 60, 1)]), :gray)
  expect possibly_lowest(seen, :gray).map(band => band.name()) == ["#ffff20", "yellow"]
}

test "bands go from the top down, even if a single unit has outrun a dye that clings less" {
  expect seen_on([("white", 20, 999_999), ("red", 40, 1)]) == ["red at 100", "white at 79"]
}

test "a dye alone looks as it does when the others are white" {
  seconds = each(0, 5, 60)
  mixed = strip_of([("red", 20, 1), ("blue", 25, 30)], seconds)
  expect Look.alone(mixed.dyes[0])
    == Look.of(strip_of([("red", 20, 1), ("white", 25, 30)], seconds))
}

// Dyes of a few parts get too few units to show, or to climb as their cling says.
type Weight = Int where 0 <= it <= 6
type ShortTime = Int where 0 <= it <= 60
data ModelBand { name: Text, units: Int, quarter_mms: Int }

fn ModelBand.height_mm(self) -> F64 { F64(max(@quarter_mms, 0)) / F64(4 * @units) }

test "the bands agree with a plain model" (samples: [(trace.Cling, Weight); 5], time: ShortTime) {
  palette = each(Palette.all)
  colors: List<Str> = ["red", "white", "gold", "snow", "navy"]
  dyes = List.filled_by(5, at => (colors[at], Int(samples[at].0), Int(10).pow(samples[at].1)))
  climbed = strip_of(dyes, time)

  // To see a dye alone, this bleaches the others.
  var showing = List<Int>(), present = List<Int>()
  for at in [0, 1, 2, 3, 4].sorted_by(at => dyes[at].1) {
    var listed = lab_with(dyes)
    for other in 0..5 {
      if other != at {
        listed.pens[0].recipe[other].dye.color = climbed.dyes[1].color
      }
    }

    alone = helpers.look_afresh(listed, 0, 0, time)
    points = [alone, alone.printed_in(palette)].map(own => difference(own, Look.blank()))
    if points != [0, 0] { showing.push(at) }
    if climbed.dyes[at].trace.units > 0 { present.push(at) }
  }

  var model = List<ModelBand>(), previous: Int? = none
  for at in if showing.is_empty() { present } else { showing } {
    var own = ModelBand { name: colors[at], units: 0, quarter_mms: 0 }
    for cell in 0..climbed.edge {
      own.units += climbed.dyes[at].trace.units_in(cell)
      own.quarter_mms += climbed.dyes[at].trace.units_in(cell) * (2 * cell - 39)
    }

    printed = own.height_mm().to_fixed(0).to_int() else panic("a height is a number")
    if previous is some(before) and (before - printed).abs() <= 5 {
      edit band = model[model.size - 1]
      band.name += " + {own.name}"
      band.units += own.units
      band.quarter_mms += own.quarter_mms
    } else {
      model.push(own)
    }

    previous = printed
  }

  expect bands(climbed, palette).map(band => (band.name(), band.height().mm))
    == model.map(band => (band.name, band.height_mm())).sorted_by(band => -band.1)
}

test has_gap {
  []                        => false
  [255]                     => true
  [254]                     => false
  [100, 105, 100]           => true
  [101, 105, 100]           => false
  [100, 105, 101]           => false
  [100, 103, 105, 103, 100] => true
  [100, 150, 200]           => false
  [200, 100, 200]           => false
}
