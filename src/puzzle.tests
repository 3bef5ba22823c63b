import ./helpers { look_of }

// Inks with the same appearance look the same on paper.
table Ink   | recipe: Str                       | appearance: Str {
  magenta   | "1 part magenta"                  | "magenta"
  double    | "1 part magenta's double"         | "magenta"
  heavy     | "50 parts magenta, 1 part filler" | "magenta"
  green     | "1 part green"                    | "green"
  orange    | "4 parts magenta, 1 part yellow"  | "magenta and yellow"
  invisible | "1 part filler"                   | "nothing"
}

fn looks_of(inks: [Ink]) -> List<Look> { inks.map(ink => look_of(ink.recipe, 120)) }

test "a pen can be the mystery just when it shows, and no other looks like it" {
  inks = [each(Ink.all), each(Ink.all), each(Ink.all)]
  looks = looks_of(inks)
  var fair = List<Size>()
  for pen, ink in inks {
    is_unique = inks.count(other => other.appearance == ink.appearance) == 1
    if is_unique and ink.appearance != "nothing" { fair.push(pen) }
    expect (Puzzle.about(looks, pen) is not none) == fair.has(pen)
  }

  if hardest_fair_pen(looks) is some(pen) { expect fair.has(pen) } else { expect fair.is_empty() }
}

test "the mystery is the fair pen with the closest rival" {
  looks = looks_of([:magenta, :double, :green, :orange])
  expect hardest_fair_pen(looks) == 3
  expect closest_rival(looks, 0).pen == 1
}

expect closest_rival(looks_of([:invisible, :green]), 0) == Rival { pen: none, points: 0 }
