import ./fairness { judge }
import ./group { GroupCount }
import ./helpers { lab_of, look_of, rehearsal_of }
import ./puzzle { deal }
import ./readers {
  blanks_on, ink_on, is_all_gray, liquid_name_right, page_length, paints_on, strips_on,
  without_mystery_ink, words_on,
}

const recipes: List<Str> = [
  "1 part magenta",
  "1 part cyan",
  "1 part green",
  "1 part soot",
  "1 part yellow",
  "1 part quick magenta",
  "1 part cyan, 1 part yellow",
]

// Draws a worksheet for the first few recipes, as they look after 2:30 whatever `stop` says. A
// `name` is given to the liquid and to every pen. With `groups`, it's the last group's sheet.
fn sheet(
  pens: Size,
  mystery: Size?,
  name: Str? = none,
  palette: Palette = :color,
  groups: GroupCount? = none,
  band_rows: Size = 4,
  stop: Seconds = 150,
) -> Text {
  looks = recipes[..pens].map(recipe => look_of(recipe, 150))
  puzzles = deal(judge(looks, palette), mystery, groups)
  puzzle = puzzles.last() else panic("the mystery is fair")
  named = lab_of(recipes[..pens]).pens.map(pen => Pen { ..pen, name: name else pen.name })
  svg(Template { pens: named, liquid_name: name else "Water", stop, band_rows }, puzzle)
}

test "only the mystery strip's own colors depend on the answer" {
  (first, second) = (sheet(3, 0), sheet(3, 2))
  (first_ink, second_ink) = (ink_on(first, "mystery"), ink_on(second, "mystery"))
  expect first_ink == ink_on(first, "pen-1")
  expect second_ink == ink_on(second, "pen-3")
  expect first_ink != second_ink
  expect without_mystery_ink(first) == without_mystery_ink(second)
}

test "in every row, each strip has its own pen's number, name and colors" {
  mystery = each(0, 3, 6)
  looks = recipes.map(recipe => look_of(recipe, 150))
  strips = strips_on(sheet(7, mystery))
  expect strips.map(strip => strip.mark) == ["?", "1", "2", "3", "4", "5", "6", "?", "7"]
  for strip in strips {
    if strip.mark.to_int() is some(number) {
      expect strip.name == "Pen {number}" and strip.shows(looks[number - 1])
    } else {
      expect strip.name == "Mystery ink" and strip.shows(looks[mystery])
    }
  }
}

test "each strip's ink ends at the wet edge, life size" {
  // After 2:30 of 10 minutes, 55.5 mm of paper is wet.
  for id in ["mystery", "pen-1", "pen-2"] {
    expect sheet(2, 0).contains("y=\"62.5\" width=\"12\" height=\"55.5\" fill=\"url(#{id})\"")
  }
}

test "six pens fit on an A4 page, and a seventh starts a row with the mystery beside it" {
  expect sheet(6, 0).contains(`width="210mm" height="297mm"`)
  expect sheet(6, 0).count("url(#mystery)") == 1
  expect sheet(7, 0).count("url(#mystery)") == 2
  expect sheet(7, 0).count("url(#pen-") == 7
}

test "no strip covers another or runs off the page, and each row's ruler starts at the ink line" {
  rows = sheet(7, 0).split_text(`<g transform="translate(0 `).list()[1..]
  expect rows.map(row => row.cut(')').0) == ["48", "190", "332"]  // The questions are last.
  for row in rows[..2] {
    var free_from = 21.0  // Where the ruler ends.
    for strip in strips_on(sheet(7, 0).cut_text("</defs>").0 + row) {
      expect free_from < strip.left and strip.right < 200.0
      free_from = strip.right
    }

    expect row.contains(`y1="108" x2="43" y2="108" stroke="#666" stroke-width="0.15"`)
    for height in 0..=100 by 10 {
      y = 108 - height
      expect row.contains("y2='{y}' stroke='#222'/><text x='17' y='{y + 1}'>{height}</text>")
    }
  }
}

test "the heading names the group, if there is one" {
  expect words_on(sheet(2, 0, groups: 26)).starts_with("Which pen wrote the note? Group Z Name ")
  expect words_on(sheet(2, 0)).starts_with("Which pen wrote the note? Name ")
}

test "the questions make room for each band's row, and six pens with six rows fit on A4" {
  (pens, rows) = (each(6, 7), each(4, 5, 6, 7, 17))
  page = sheet(pens, 0, groups: 1, band_rows: rows)
  expect blanks_on(page, 78.0).size == rows
  expect (page_length(page) == 297.0) == (pens <= 6 and rows <= 6)
  expect page.contains("viewBox=\"0 0 210 {page_length(page)}\"")

  // Each question's lines start at a place of their own.
  var lines = [76.0, 78.0, 84.0, 86.0].flat_map(left => blanks_on(page, left))
  lines.extend(blanks_on(page, 18.0).last_items(1))
  expect lines.size == rows + 4
  for at in 1..lines.size { expect lines[at] - lines[at - 1] >= 7.0 }
  expect lines[rows + 3] <= page_length(page) - 10.0
}

test "every kind of worksheet says which ruler to use among its questions, in no extra room" {
  (pens, length) = each((2, 297.0), (7, 439.0))
  (groups, rows, overflow): (GroupCount?, Size, F64) =
    each((none, 4, 0.0), (1, 6, 0.0), (26, 7, 7.0))
  page = sheet(pens, none, palette: each(Palette.all), groups: groups, band_rows: rows)
  last_part = page.split_text(`<g transform=`).last() else panic("there are no questions")
  expect words_on(last_part).contains(" Measure with the printed ruler. ")
  expect page_length(page) == length + overflow
}

test "a name can't add markup" {
  text = sheet(2, 0, "<b>R&D</b>")
  expect text.contains("&lt;b&gt;R&amp;D") and not text.contains("<b>")
}

fn lines_of(name: Str) -> List<Text> { label.wrapped(name, pen_room, pen_name_lines) }

expect lines_of("Mr Okafor's very best fountain pen from the staff room")
  == ["Mr Okafor's", "very best", "fountain pen…"]

expect lines_of("Orange marker") == ["Orange marker"]
expect lines_of("ORANGE MARKER") == ["ORANGE", "MARKER"]
expect lines_of("WWWWWWWWW") == ["WWWWWWW…"]
expect lines_of("Чёрный маркер 万年筆万年筆万年筆") == ["Чёрный маркер", "万年筆万年筆…"]

// Gives one name to the liquid and to a full row of pens, beside the widest time.
fn expect_room_for(name: Str) {
  page = sheet(6, 0, name, stop: 86_400)
  var taken_to = 0.0
  for strip in strips_on(page) {
    expect strip.name_left >= taken_to + 1.0
    expect strip.mark == "?" or strip.name.starts_with(name.first_bytes(7))
    taken_to = strip.name_right
  }

  // A printer can't reach the last few millimeters of the page.
  expect taken_to <= 205.0 and liquid_name_right(page) <= 205.0
}

type Printable = u8 where '!' <= it <= '~'
type RunLength = Int where 1 <= it <= 16
data Run { letter: Printable, length: RunLength, ends_word: Bool }

test "any ASCII names stay on the page, and 1 mm apart" (runs: [Run; 8]) {
  var name = ""
  for run in runs {
    name.add("{Char(run.letter)}".repeat(run.length))
    if run.ends_word { name.add(" ") }
  }

  expect_room_for(name.trim())
}

test "there's room for a long name that's all one character, whichever it is" {
  expect_room_for("{Char(u8(each(33..=126)))}".repeat(each(13, 100)))
}

test "only the mysteries that are dealt to groups add rows" {
  many =
    "1 part cyan, 1 part quick magenta, 1 part green, 1 part magenta, 1 part yellow, 1 part soot"
  listed = lab_of(["1 part green", many])
  expect count_band_rows(rehearsal_of(listed, 10, 0, groups: 1)) == 4
  expect count_band_rows(rehearsal_of(listed, 10, 0, groups: 2)) == 5
  expect count_band_rows(rehearsal_of(listed, 10, 1)) == 4
}

// Leaves out the six digits of each color that's written with that many.
fn without_paints(page: Str) -> List<Text> {
  page.split('#').map(part => {
    if part.first_bytes(6).parse_digits(16) is none { "{part}" } else { "{part[6..]}" }
  })
}

test "a gray worksheet differs only in its colors, which are all gray, and in two words" {
  (groups, rows): (GroupCount?, Size) = each((none, 4), (1, 7))
  colored = sheet(7, 3, groups: groups, band_rows: rows)
  gray = sheet(7, 3, palette: :gray, groups: groups, band_rows: rows)
  expect is_all_gray(gray)
  expect paints_on(gray) == paints_on(colored).map(paint => paint.printed_in(:gray))

  reworded = colored.replace(">Color<", ">Shade<").replace("Which color", "Which band")
  expect without_paints(gray) == without_paints(reworded)
  expect words_on(gray).contains(" Shade Height in mm ")
  expect words_on(gray).contains(" 3. Which band clings to the paper most? ")
  expect words_on(colored).contains(" Color Height in mm ")
  expect words_on(colored).contains(" 3. Which color clings to the paper most? ")
}

test "a band that's faint in gray still gets a row" {
  many = "1 part cyan, 1 part primrose, 1 part green, 1 part yellow, 1 part soot"
  listed = lab_of(["1 part green", many])
  expect count_band_rows(rehearsal_of(listed, 10, 1, 1, :color)) == 5
  expect count_band_rows(rehearsal_of(listed, 10, 1, 1, :gray)) == 5
}

test "in gray, an emoji in a pen's or a liquid's name is drawn through the gray filter" {
  page = sheet(2, 0, "Cherry 🍒", :gray)
  filtered = page.split_text("<g filter='url(#gray)'>").list()[1..]
  expect filtered.map(part => part.cut_text("</g>").0.count("🍒")) == [1, 1, 1]
  expect page.count("🍒") == 3 and page.count("<filter id='gray'>") == 1
  expect not sheet(2, 0, "Cherry 🍒", :color).contains("filter")
  expect not sheet(2, 0, "Cherry", :gray).contains("filter")
}
