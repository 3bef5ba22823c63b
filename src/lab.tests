const small = """
  liquid Water: 12 minutes
  dye Red 40: #ff0000, 10% in water
  pen One: 1 part red 40
  pen Two: 3 parts Red 40
  """

// Returns the message for a mistake in a line that's added to a good file.
fn complaint(line: Str) -> Text {
  _ = parse("{small}\n{line}") catch mistake {
    expect mistake.line == 5
    return mistake.message
  }

  "accepted"
}

test "lines come in any order, and names match whatever their case and spacing" {
  lab = parse(
    "\u{feff}# A comment.\r\n\r\n" + """
      pen Felt\ttip : 2 parts  SKY blue,1 part lemon
      Pen Biro: 5 parts lemon
      dye Sky blue: #18a5e6, 55% in rubbing alcohol, 0% in water
      dye Lemon: yellow, 100 % in Water, 7% in Rubbing\u{a0}alcohol
      liquid Water: 1 minute
      liquid Rubbing alcohol: 30 minutes
      """
  )
  sky = Dye { name: "Sky blue", color: colors.rgb(0x18, 0xa5, 0xe6), clings: [0, 55] }
  lemon = Dye { name: "Lemon", color: colors.rgb(255, 255, 0), clings: [100, 7] }
  expect lab.liquids.map(liquid => (liquid.name, liquid.minutes))
    == [("Water", 1), ("Rubbing alcohol", 30)]
  expect lab.pens.map(pen => pen.name) == ["Felt tip", "Biro"]
  expect lab.pens[0].recipe
    == [Ingredient { dye: sky, parts: 2 }, Ingredient { dye: lemon, parts: 1 }]
}

test "two names match just when they have the same words, whatever their case and spacing" {
  gap = each(" ", "  ", "\t", "\u{a0}", " \u{2009}", "\u{3000}")
  margin = each("", gap)
  words: List<Str> = [each("Zoë's", "ZOË'S", "Zoe's"), each("felt", "Felt", "fine"), "tip"]
  typed = "{margin}{words.join(gap)}{margin}"
  is_same = words[0] != "Zoe's" and words[1] != "fine"
  expect is_same_name("Zoë's felt tip", typed) == is_same
  expect is_same_name(typed, "Zoë's felt tip") == is_same
}

test "a comment ends at a word processor's line break" {
  pens = parse("{small}\n# From the staff room.\u{2028}pen Three: 1 part Red 40").pens
  expect pens.map(pen => pen.name) == ["One", "Two", "Three"]
}

// These are all the line breaks that Unicode says a program has to honor.
table Break | text: Str {
  lf        | "\n"
  cr_lf     | "\r\n"
  cr        | "\r"
  vertical  | "\u{b}"
  form_feed | "\u{c}"
  next_line | "\u{85}"
  line      | "\u{2028}"
  paragraph | "\u{2029}"
}

data LineEnd { ending: Break, comment_ending: Break? }

test "every line is read and counted, however each one ends" (ends: [LineEnd; 4]) {
  var text = "", lines = 0
  for at, line in small.lines() {
    text.add("{line}{ends[at].ending.text}")
    lines += 1
    if ends[at].comment_ending is some(ending) {
      text.add("# A comment.{ending.text}")
      lines += 1
    }
  }

  expect parse(text) == parse(small)
  expect parse("{text}pen Three: 1 part teal") fails Mistake {
    line: lines + 1,
    message: `there's no dye named "teal"`,
  }
}

test "a line that has the wrong shape is refused" {
  expect complaint(each("ink Blue: 1", "pen: 1 part Red 40", "pen Three"))
    == "expected liquid, dye or pen, then a name and a colon"
  expect complaint("pen A, B: 1 part Red 40") == "a name can't have a comma"
  expect complaint("pen \u{1b}[2J: 1 part Red 40") == "the line has a control character"
  expect complaint("pen ONE: 1 part Red 40") == `there's already a pen named "ONE"`
}

test "a liquid needs a time" {
  expect complaint("liquid Oil: {each("", "12", "2 hours", "1.5 minutes", "2 minutes or so")}")
    == `expected the time to climb 10 cm, such as "12 minutes"`
  expect complaint("liquid Oil: {each(0, 1441)} minutes") == "the minutes must be from 1 to 1440"
}

test "a dye needs a color, and one cling for each liquid" {
  expect complaint("dye Blue: {each("", "bluish", "#0000ff80", "5% in water")}")
    == "expected a color first, such as #18a5e6 or gold"
  expect complaint("dye Blue: blue") == `say how it clings in "Water"`
  expect complaint("dye Blue: blue, 5") == `expected a cling such as "40% in water", but found "5"`
  expect complaint("dye Blue: blue, {each(-1, 101)}% in water") == "a cling must be from 0% to 100%"
  expect complaint("dye Blue: blue, 5% in oil") == `there's no liquid named "oil"`
  expect complaint("dye Blue: blue, 5% in water, 6% in water") == `"water" is listed twice`
}

expect complaint("dye Blue: rgb(24, 168, 232), 5% in water") == "accepted"

test "a color is read as CSS reads it, and so is the rest of its line" (r: u8, g: u8, b: u8) {
  gap = each(",", ", ", " , ", " ")
  (first, second) = (Int(g) * 100 / 255, Int(b) * 100 / 255)
  written = each(
    "#{r.hex(2)}{g.hex(2)}{b.hex(2)}",
    "rgb({r}{gap}{g}{gap}{b})",
    "RGBA( {r}, {g}, {b}, 1 )",
    "hsl({r}{gap}{first}%{gap}{second}%)",
  )

  // A name's own parentheses needn't match.
  listed = parse("""
    liquid Oil (old: 1 minute
    liquid b) Brine: 1 minute
    dye Ink (old: {written}, 5% in oil (old, 6% in b) brine
    dye b) Soot: black, 7% in oil (old, 8% in b) brine
    pen One: 1 part ink (old, 1 part b) soot
    pen Two: 1 part b) soot
    """)
  dyes = listed.pens[0].recipe.map(ingredient => ingredient.dye)
  expect colors.parse(written) == dyes[0].color
  expect dyes.map(dye => dye.clings) == [[5, 6], [7, 8]]
}

test "a pen needs parts of listed dyes" {
  expect complaint("pen Three:") == `expected a share such as "3 parts lemon", but found ""`
  expect complaint("pen Three: {each(0, 1_000_001)} parts Red 40")
    == "the parts must be from 1 to 1000000"
  expect complaint("pen Three: 1 part teal") == `there's no dye named "teal"`
  expect complaint("pen Three: 1 part Red 40, 2 parts red 40") == `"red 40" is listed twice`
}

expect parse("") fails Mistake { line: none, message: "list at least one liquid" }

expect parse(small.replace("pen Two", "# pen Two")) fails Mistake {
  line: none,
  message: "list at least two pens",
}

test "a damaged file is read or refused, with no panic" (position: u16, new_byte: u8?) {
  var damaged = copy small.bytes
  index = Int(position) % damaged.size
  if new_byte is some(byte) { damaged[index] = byte } else { damaged.truncate(index) }
  _ = parse(damaged.utf8_lossy()) catch mistake {
    expect not mistake.message.is_empty()
    return
  }
}
