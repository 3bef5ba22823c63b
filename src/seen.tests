import ./lab
import ./strip { Seconds }

// Each dye is its color, which is also its name, then its cling and its parts.
fn strip_of(dyes: [(Str, Int, Int)], seconds: Seconds = 60) -> Strip {
  var text = "liquid Water: 1 minute\n"
  for (color, cling, _) in dyes { text.add("dye {color}: {color}, {cling}% in water\n") }
  recipe = dyes.map(((color, _, parts)) => "{parts} parts {color}").join(", ")
  var climbing = Strip(lab.parse("{text}pen One: {recipe}\npen Two: {recipe}"), 0, 0)
  climbing.run_until(seconds)
  climbing
}

fn seen_on(dyes: [(Str, Int, Int)]) -> List<Text> {
  bands(strip_of(dyes)).map(band => "{band.name()} at {band.height_mm().to_fixed(0)}")
}

// Both pairs are really 5.94 mm apart. The key prints the first as 49 and 44.
test "dyes 5 mm apart in the key are one band, and 6 mm apart are two" {
  expect seen_on([("blue", 56, 1), ("red", 50, 4)]) == ["red + blue at 48"]
  expect seen_on([("blue", 44, 1), ("red", 50, 4)]) == ["blue at 55", "red at 49"]
}

test "each dye is measured from the one before it, so a band can be wider than 5 mm" {
  expect seen_on([("red", 20, 1), ("gold", 24, 1), ("blue", 28, 1)]) == ["red + gold + blue at 75"]
}

test "a white or faint dye is left out, and doesn't join its neighbors" {
  (color, parts) = each(("white", 10_000), ("gold", 1))
  expect seen_on([("red", 20, 10_000), (color, 24, parts), ("blue", 28, 10_000)])
    == ["red at 79", "blue at 71"]
}

test "if no dye shows alone, all that have units are kept" {
  expect seen_on([("red", 10, 1), ("white", 20, 1_000_000), ("#fefefe", 60, 1_000_000)])
    == ["white at 79", "#fefefe at 40"]
}

test "bands go from the top down, even if a single unit has outrun a dye that clings less" {
  expect seen_on([("white", 20, 999_999), ("red", 40, 1)]) == ["red at 100", "white at 79"]
}

test "a dye alone looks as it does when the others are white" {
  seconds = each(0, 5, 60)
  mixed = strip_of([("red", 20, 1), ("blue", 25, 30)], seconds)
  expect Look.alone(mixed.bands[0])
    == Look.of(strip_of([("red", 20, 1), ("white", 25, 30)], seconds))
}
