import ./helpers { Portion, lab_of, mixed_lab, rehearsal_of }
import ./lab
import ./look { Look, Palette }
import ./readers { PrintedStrip, bands_answered, strips_on }
import ./worksheet

test "a dye whose share rounds to one unit, or to none, is still listed" {
  recipe = "1 part green, 1 part cyan, 1000000 parts soot"
  listed = dye_table(Strip(lab_of([recipe, recipe]), 0, 0))
  expect listed.lines().map(line => line.words().list().first_items(3).join(" "))
    == ["Cyan 1 unit", "Green 0 units", "Soot 999,999 units"]
}

test "an invisible ink is said to be like blank paper" {
  printed = text(rehearsal_of(lab_of(["1 part filler", "1 part green"]), 1))
  expect printed.contains("1. Pen 1 can't be told from blank paper (0 points).")
  expect printed.ends_with("The mystery is pen 2, Pen 2.\n")
}

// Both dyes ride together in water and in oil. They part in brine, which is too slow to top out.
const parted_by_brine = """
  liquid Water: 1 minute
  liquid Brine: 8 minutes
  liquid Oil: 3 minutes
  dye Red: #e03030, 100% in water, 20% in brine, 100% in oil
  dye Ruby: #e03030, 100% in water, 70% in brine, 100% in oil
  pen First: 1 part red
  pen Second: 1 part ruby
  """

test "each liquid's row has its own best stop, and Rf is measured against the wet edge" {
  rehearsed = rehearsal_of(lab.parse(parted_by_brine), 2)
  lines = text(rehearsed).lines().map(line => line.words().list().join(" "))
  points = compare.difference(rehearsed.looks[0], rehearsed.looks[1])
  expect lines[3..6] == [
    "Water 0:30 0 of 2 0 of 1 -",
    "Brine 2:00 2 of 2 1 of 1 {points} points",
    "Oil 0:30 0 of 2 0 of 1 -",
  ]

  // A quarter of the time takes the edge about half of the way, and each dye goes its share of
  // that.
  expect lines[7] == "Use Brine, and stop at 2:00, when the wet edge is 45.5 mm above the ink line."
  expect lines[10] == "Red 1,000,000 units 36 mm Rf 0.78"
  expect lines[13] == "Ruby 1,000,000 units 13 mm Rf 0.29"
}

test "with groups, the last line gives way to the answers for each pen dealt" {
  listed = lab.parse("""
    liquid Water: 12 minutes
    dye Sky: #18a8e8, 10% in Water
    dye Lemon: #fade28, 26% in Water
    dye Rose: #f03c8c, 42% in Water
    dye Green: #20a868, 58% in Water
    dye Violet: #8040c0, 76% in Water
    dye Soot: #383838, 100% in Water
    dye Navy: #2848b8, 42% in Water
    pen Rainbow: 1 part Soot, 1 part Violet, 1 part Green, 1 part Rose, 1 part Lemon, 1 part Sky
    pen Plum: 2 parts Rose, 1 part Navy
    """)
  expected = """
    Groups A, C
    1. 71 mm
    2. Rose + Navy: 41 mm, Rf 0.57
    3. Rose + Navy
    4. Pen 2, Plum

    Group B
    1. 71 mm
    2. Sky: 63 mm, Rf 0.89
       Lemon: 52 mm, Rf 0.73
       Rose: 41 mm, Rf 0.57
       Green: 29 mm, Rf 0.41
       Violet: 17 mm, Rf 0.24
       Soot: 0 mm, Rf 0.00
    3. Soot
    4. Pen 1, Rainbow

    """
  whole_class = text(rehearsal_of(listed, 20, 1))
  expect text(rehearsal_of(listed, 20, 1, groups: 3))
    == whole_class.trim_suffix("The mystery is pen 2, Plum.\n") + expected
}

test "with no fair mystery, groups make no difference to the report" {
  listed = lab_of(["1 part green", "2 parts green"])
  expect text(rehearsal_of(listed, 1, groups: 2)) == text(rehearsal_of(listed, 1))
}

test "the key says that the worksheets are in gray, if there are any" {
  listed = lab_of(["1 part magenta", "1 part teal", "1 part soot"])
  reasons = """
    In gray, Pen 1 can't be told from Pen 2, so it can't be a mystery.
    In gray, Pen 2 can't be told from Pen 1, so it can't be a mystery.

    """
  expect text(rehearsal_of(listed, 10, 2, palette: :gray))
    == text(rehearsal_of(listed, 10, 2))
      .replace("ink line.\n", "ink line.\nThe worksheets are in gray.\n{reasons}")
  expect text(rehearsal_of(listed, 10, 0, palette: :gray))
    == text(rehearsal_of(listed, 10, 0))
      .replace("ink line.\n", "ink line.\n{reasons}")
      .trim_suffix("\nThe mystery is pen 1, Pen 1.\n")
}

test "answer 3 accepts the next band up if the lowest is faint on the group's own sheet" {
  listed = lab_of(["2 parts cyan, 1 part primrose", "1 part soot"])
  expect text(rehearsal_of(listed, 10, 0, 1, :color)).contains("\n3. Primrose\n")
  expect text(rehearsal_of(listed, 10, 0, 1, :gray)).contains("\n3. Primrose or Cyan\n")
}

// Two of these are one color, one is all but that, and the last three are pale in gray.
table Hue  | written: Str | value: Int {
  red      | "red"        | 0xff0000
  same_red | "#f00"       | 0xff0000
  near_red | "#fe0000"    | 0xfe0000
  navy     | "navy"       | 0x000080
  gold     | "gold"       | 0xffd700
  yellow   | "yellow"     | 0xffff00
  white    | "white"      | 0xffffff
}

// Each dye clings a step more than the one before, so that near neighbors come up often.
type ClingStep = Int where 0 <= it <= 25
type FewParts = Int where 1 <= it <= 20
data NeighborDye { hue: Hue, step: ClingStep, parts: FewParts }

// Rehearses for one group, whose mystery is this mixture if it's fair. Each dye is named by its
// position.
fn rehearse_mixture(dyes: [NeighborDye], palette: Palette) -> Rehearsal {
  var mixture = List<Portion>(), cling = 0
  for at, dye in dyes {
    cling += dye.step
    mixture.push(Portion {
      name: "{at}",
      color: dye.hue.written,
      clings: [cling],
      parts: dye.parts,
    })
  }

  soot = Portion { name: "Soot", color: "black", clings: [100], parts: 1 }
  rehearsal_of(mixed_lab([mixture, [soot]], climb_minutes: [1]), 1, 0, 1, palette)
}

fn positions(band: readers.AnsweredBand) -> List<Int> {
  band.name.split_text(" + ")
    .map(name => name.to_int() else panic("a sample dye's name is its position"))
}

fn shows_gap(printed: PrintedStrip, low_mm: F64, high_mm: F64) -> Bool {
  var grays = List<Int>()
  for cell, height in printed.ink_heights {
    if low_mm < height < high_mm { grays.push(printed.ink[cell].printed_in(:gray).red) }
  }

  for above in 0..grays.size {
    for middle in 0..above {
      for below in 0..middle {
        if grays[middle] >= max(grays[below], grays[above]) + 5 { return true }
      }
    }
  }

  grays.has(255)
}

test "a band is said to run into the one above just when its sheet doesn't part them" (
  dyes: [NeighborDye; 4],
) {
  palette = each(Palette.all)
  rehearsed = rehearse_mixture(dyes, palette)
  [made] = rehearsed.puzzles else return
  mystery = strips_on(worksheet.svg(worksheet.Template.of(rehearsed), made))[0]
  answered = bands_answered(text(rehearsed))
  var expected: List<Bool> = [false]
  for at in 1..answered.size {
    (upper, lower) = (answered[at - 1], answered[at])
    upper_colors = positions(upper).map(dye => dyes[dye].hue.value)
    is_one_color =
      palette is :gray or positions(lower).any(dye => upper_colors.has(dyes[dye].hue.value))
    expected.push(is_one_color and not shows_gap(mystery, lower.height_mm, upper.height_mm))
  }

  expect answered.map(band => band.marks.ends_with(" (runs into the band above)")) == expected
}

test "the answers list each dye that shows anywhere, and allow for missing a faint one" (
  dyes: [NeighborDye; 4],
) {
  palette = each(Palette.all)
  rehearsed = rehearse_mixture(dyes, palette)
  if rehearsed.puzzles.is_empty() { return }

  alone = rehearsed.strips[0].dyes.map(dye => Look.alone(dye))
  at_bench = alone.map(own => compare.difference(own, Look.blank()) > 0)
  on_sheet = alone.map(own => compare.difference(own.printed_in(palette), Look.blank()) > 0)
  showing = [0, 1, 2, 3].filter(dye => at_bench[dye] or on_sheet[dye])
  key = text(rehearsed)
  answered = bands_answered(key)
  expect answered.flat_map(band => positions(band)).sorted()
    == if showing.is_empty() { [0, 1, 2, 3] } else { showing }

  // A student names the lowest band that she sees, and may miss any that are faint.
  var accepted = List<Text>(), may_miss_all_below = true
  for _, band in reverse answered {
    is_faint = palette is :gray and positions(band).all(dye => not on_sheet[dye])
    expect band.marks.starts_with(" (faint)") == is_faint
    if may_miss_all_below { accepted.push(band.name) }
    may_miss_all_below = may_miss_all_below and is_faint
  }

  expect key.contains("\n3. {accepted.join(" or ")}\n")
}

// The first three are alike in gray, and the next two are like blank paper there.
type ShelfDye = magenta | teal | green | primrose | filler | soot

test "every pen that the key calls distinct is dealt, or else the key says why not" (
  inks: [ShelfDye; 4],
) {
  set_time_limit(120s)
  palette = each(Palette.all)
  recipes = inks.map(ink => "1 part {ink.name}")
  rehearsed = rehearsal_of(lab_of(recipes.map(recipe => recipe[..])), 10, none, 4, palette)
  key = text(rehearsed)
  grays = rehearsed.looks.map(own => own.printed_in(:gray))
  var expected = List<Text>()
  if palette is :gray and key.contains("\nGroup") { expected.push("The worksheets are in gray.") }
  for pen, own in grays {
    name = "Pen {pen + 1}"
    if not key.contains("{name} is most like") or key.contains("\n4. {name}, ") { continue }

    others = [0, 1, 2, 3].filter(other => other != pen)
    closest = others.sorted_by(other => compare.difference(own, grays[other]))[0]
    is_blank = compare.difference(own, Look.blank()) < 25
    rival = if is_blank { "blank paper" } else { "Pen {closest + 1}" }
    expected.push("In gray, {name} can't be told from {rival}, so it can't be a mystery.")
  }

  expect key.split_text("\n\n").list()[2].lines()[1..].join("\n") == expected.join("\n")
}
