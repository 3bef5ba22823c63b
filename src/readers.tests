// Reads the program's files back as a person would, without the code that wrote them.
import html
import ./look { Look, Rgb }

// One strip on a worksheet. Heights are in millimeters above its pencil line.
pub data PrintedStrip {
  mark: Text,  // The number at its top.
  name: Text,  // The words under it.
  name_left: F64,
  name_right: F64,
  left: F64,
  right: F64,
  ink: List<Rgb>,
  ink_heights: List<F64>,
  ink_top: F64,
  dashed_line: F64,
}

fn attribute(tag: html.Tag, name: Str) -> Text {
  tag.get(name) else panic("a {tag.name} has no {name}")
}

fn number(tag: html.Tag, name: Str) -> F64 {
  attribute(tag, name).to_float() else panic("{name} isn't a number")
}

fn tags_in(source: Str) -> List<html.Tag> {
  html.tokens(source).filter_map(token => if token is :start(tag) { tag } else { none })
}

fn texts_in(source: Str) -> List<Text> {
  html.tokens(source)
    .filter_map(token => if token is :text(text) { "{text.trim()}" } else { none })
    .filter(text => not text.is_empty())
}

// Returns all the words on a worksheet, in order.
pub fn words_on(svg: Str) -> Text { texts_in(svg).join(" ") }

// Returns a worksheet's strips, row by row from the left.
pub fn strips_on(svg: Str) -> List<PrintedStrip> {
  groups = svg.split_text(`<g text-anchor="middle">`).list()
  groups[1..].map(group => read_strip(svg, group.cut_text("</g>").0))
}

// Returns how far down the page each line to write on is, among the questions, if it starts at
// `left`. The lines for question 2's heights start at 78.
pub fn blanks_on(svg: Str, left: F64) -> List<F64> {
  part = svg.split_text(`<g transform="translate(0 `).last() else panic("there are no questions")
  top = part.cut(')').0.to_float() else panic("the questions have no place")
  tags_in(part)
    .filter(tag => tag.name == "line" and number(tag, "x1") == left)
    .map(tag => top + number(tag, "y1"))
}

pub fn page_length(svg: Str) -> F64 {
  attribute(tags_in(svg)[0], "height").trim_suffix("mm").to_float() else panic("it has no length")
}

// Returns every color that a worksheet fills or draws with, in order.
pub fn paints_on(svg: Str) -> List<Rgb> {
  tags_in(svg)
    .flat_map(tag => ["fill", "stroke", "stop-color", "style"].filter_map(name => tag.get(name)))
    .filter(paint => not paint.starts_with("url(#"))
    .map(paint => rgb_of(paint.replace("white", "#ffffff")))
}

pub fn is_all_gray(svg: Str) -> Bool {
  paints_on(svg).all(paint => paint.red == paint.green and paint.green == paint.blue)
}

// These were read from Liberation Sans, which has Arial's widths. They're in 2048ths of an em, and
// run from the space to the tilde.
const advances = [
  569, 569, 727, 1139, 1139, 1821, 1366, 391, 682, 682, 797, 1196, 569, 682, 569, 569, 1139, 1139,
  1139, 1139, 1139, 1139, 1139, 1139, 1139, 1139, 569, 569, 1196, 1196, 1196, 1139, 2079, 1366,
  1366, 1479, 1479, 1366, 1251, 1593, 1479, 569, 1024, 1366, 1139, 1706, 1479, 1593, 1366, 1593,
  1479, 1366, 1251, 1479, 1366, 1933, 1366, 1366, 1251, 569, 569, 569, 961, 1139, 682, 1139, 1139,
  1024, 1139, 1139, 569, 1139, 1139, 455, 455, 1024, 455, 1706, 1139, 1139, 1139, 1139, 682, 1024,
  569, 1139, 1024, 1479, 1024, 1024, 1024, 684, 532, 684, 1196,
]

// The ellipsis is one em wide, and this takes whatever else isn't ASCII to be the same.
fn ems_in_arial(text: Str) -> F64 {
  F64(text.char_list().sum(letter => advances.get(Int(letter) - 32) else 2048)) / 2048.0
}

// Returns how far across the page the liquid's name ends. Its line also has the bold words "Time:"
// and "Liquid:", which take six ems, and two spaces.
pub fn liquid_name_right(svg: Str) -> F64 {
  line = svg.split_text("<text ").first_where(part => part.contains(">Liquid:<"))
    else panic("there's no liquid")
  source = "<text {line.cut_text("</text>").0}"
  [start, _, second] = tags_in(source) else panic("the liquid's line has other parts")
  ["Time:", time, "Liquid:", name] = texts_in(source) else panic("it has other words")
  ems = 6.0 + ems_in_arial(" {time} {name}")
  number(start, "x") + number(second, "dx") + ems * number(tags_in(svg)[0], "font-size")
}

fn read_strip(svg: Str, group: Str) -> PrintedStrip {
  [paper, ink, pencil, dashed, ..] = tags_in(group) else panic("a strip has missing parts")
  (left, width) = (number(paper, "x"), number(paper, "width"))
  expect number(ink, "x") + number(ink, "width") / 2.0 == left + width / 2.0
  for tag in tags_in(group) {
    if tag.name == "text" { expect number(tag, "x") == left + width / 2.0 }
  }

  zero = number(pencil, "y1")
  (top, length) = (zero - number(ink, "y"), number(ink, "height"))
  stops = tags_in(ink_on(svg, attribute(ink, "fill").trim_prefix("url(#").trim_suffix(")")))
  texts = texts_in(group)
  sizes = tags_in(group).filter(tag => tag.name == "text").map(tag => number(tag, "font-size"))
  var name_width = 0.0
  for at in 1..texts.size {
    name_width = max(name_width, ems_in_arial(texts[at]) * sizes[at])
  }

  PrintedStrip {
    mark: texts[0],
    name: texts[1..].join(" "),
    name_left: left + (width - name_width) / 2.0,
    name_right: left + (width + name_width) / 2.0,
    left,
    right: left + width,
    ink: stops.map(stop => rgb_of(attribute(stop, "stop-color"))),
    ink_heights: stops.map(stop => top - length + number(stop, "offset") * length),
    ink_top: top,
    dashed_line: zero - number(dashed, "y1"),
  }
}

// Returns the colors that a worksheet gives one strip, as markup.
pub fn ink_on(svg: Str, id: Str) -> Text {
  [_, rest] = svg.split_text(gradient_tag(id)).list() else panic("there isn't one upward ink {id}")
  rest.cut_text("</linearGradient>").0
}

pub fn without_mystery_ink(svg: Str) -> Text {
  svg.replace(gradient_tag("mystery") + ink_on(svg, "mystery"), "")
}

fn gradient_tag(id: Str) -> Text { "<linearGradient id='{id}' x1='0' y1='1' x2='0' y2='0'>" }

fn rgb_of(text: Str) -> Rgb {
  digits = text.trim_prefix("#")
  in_full = digits.char_list().map(digit => "{digit}".repeat(6 / digits.size)).join("")
  value = in_full.parse_digits(16) else panic("{text} isn't a color")
  Rgb { red: u8(value >> 16), green: u8.wrap(value >> 8), blue: u8.wrap(value) }
}

// Does the strip have each of the look's colors at its true height, and none above the wet edge?
// A cell is half a millimeter, and the first starts 10 mm below the pencil line.
pub fn PrintedStrip.shows(self, look: Look) -> Bool {
  for cell, height in @ink_heights {
    if (height - (F64(cell) / 2.0 - 9.75)).abs() > 0.01 { return false }
  }

  edge = F64(look.edge) / 2.0 - 10.0
  @ink == look.cells[..look.edge] and @ink_top == edge and @dashed_line == edge
}

// One line of a group's second answer. `marks` is whatever follows the Rf.
pub data AnsweredBand { name: Text, height_mm: F64, marks: Text }

// Returns the bands that a key gives for group A.
pub fn bands_answered(key: Str) -> List<AnsweredBand> {
  (_, some(answers)) = key.cut_text("\nGroup") else panic("there are no answers")
  (_, some(second)) =
    answers.cut_text("\n3. ").0.cut_text("\n2. ") else panic("there's no answer 2")
  second.lines().map(line => {
    (name, some(measures)) = line.trim().cut_text(": ") else panic("a band has no measures")
    (height, some(rf)) = measures.cut_text(" mm, Rf ") else panic("a band has no Rf")
    height_mm = height.to_float() else panic("{height} isn't a number")
    AnsweredBand { name, height_mm, marks: rf["0.00".size..] }
  })
}
