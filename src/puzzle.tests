import ./fairness { Rival, judge }
import ./helpers { look_of }

// Inks with the same appearance look the same on paper.
table Ink   | recipe: Str                       | appearance: Str {
  magenta   | "1 part magenta"                  | "magenta"
  double    | "1 part magenta's double"         | "magenta"
  heavy     | "50 parts magenta, 1 part filler" | "magenta"
  green     | "1 part green"                    | "green"
  orange    | "4 parts magenta, 1 part yellow"  | "magenta and yellow"
  invisible | "1 part filler"                   | "nothing"
}

fn looks_of(inks: [Ink]) -> List<Look> { inks.map(ink => look_of(ink.recipe, 120)) }

fn dealt(looks: [Look], wanted: Size?, sheets: Size) -> List<Size> {
  deal(judge(looks, :color), wanted, sheets).map(made => made.mystery)
}

test "a pen can be the mystery just when it shows, and no other looks like it" {
  inks = [each(Ink.all), each(Ink.all), each(Ink.all)]
  looks = looks_of(inks)
  var fair = List<Size>()
  for pen, ink in inks {
    is_unique = inks.count(other => other.appearance == ink.appearance) == 1
    if is_unique and ink.appearance != "nothing" { fair.push(pen) }
    expect dealt(looks, pen, 1) == fair.filter(other => other == pen)
  }

  expect Set.of(dealt(looks, none, 3)) == Set.of(fair)
}

test "the mystery is the fair pen with the closest rival" {
  looks = looks_of([:magenta, :double, :green, :orange])
  expect dealt(looks, none, 1) == [3]
  expect closest_rival(looks, 0).pen == 1
}

// Orange and magenta are each other's closest rival, so they tie.
test "pens are dealt hardest first, with ties in their listed order, and then over again" {
  looks = looks_of([:green, :orange, :invisible, :magenta])
  expect dealt(looks, none, 2) == [1, 3]
  expect dealt(looks, none, 7) == [1, 3, 0, 1, 3, 0, 1]
}

test "a named pen moves to the front, and if it isn't fair nothing is dealt" {
  looks = looks_of([:green, :orange, :invisible, :magenta])
  expect dealt(looks, 0, 5) == [0, 1, 3, 0, 1]
  expect dealt(looks, 3, 5) == [3, 1, 0, 3, 1]
  expect dealt(looks, 2, 5).is_empty()
}

expect closest_rival(looks_of([:invisible, :green]), 0) == Rival { pen: none, points: 0 }

fn dealt_in(palette: Palette, recipes: [Str], wanted: Size?, sheets: Size) -> List<Size> {
  looks = recipes.map(recipe => look_of(recipe))
  deal(judge(looks, palette), wanted, sheets).map(made => made.mystery)
}

test "pens that differ only in hue, or that vanish in gray, are never a gray mystery" {
  recipes: List<Str> = [
    "1 part magenta", "1 part teal", "1 part primrose", "1 part soot", "1 part cyan",
  ]
  for pen in 0..5 {
    expect dealt_in(:color, recipes, pen, 1) == [pen]
    expect dealt_in(:gray, recipes, pen, 1).is_empty() == (pen < 3)
  }

  still_fair = dealt_in(:color, recipes, none, 5).filter(pen => pen >= 3)
  expect dealt_in(:gray, recipes, none, 4) == still_fair + still_fair
  expect dealt_in(:gray, recipes[..3], none, 4).is_empty()
}
