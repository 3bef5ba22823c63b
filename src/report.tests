import ./helpers { lab_of }

expect [0, 59, 450, 86_400].map(seconds => clock(seconds)) == ["0:00", "0:59", "7:30", "1440:00"]

test "a dye whose share rounds to one unit, or to none, is still listed" {
  recipe = "1 part green, 1 part cyan, 1000000 parts soot"
  listed = bands(Strip(lab_of([recipe, recipe]), 0, 0))
  expect listed.lines().map(line => line.words().list().first_items(3).join(" "))
    == ["Cyan 1 unit", "Green 0 units", "Soot 999,999 units"]
}

test "an invisible ink is said to be like blank paper" {
  printed = text(rehearsal.rehearse(lab_of(["1 part filler", "1 part green"]), 1, none))
  expect printed.contains("1. Pen 1 can't be told from blank paper (0 points).")
  expect printed.ends_with("The mystery is pen 2, Pen 2.\n")
}
