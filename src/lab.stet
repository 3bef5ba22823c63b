// The teacher's list of liquids, dyes and pens, and the file that it's read from.
import colors { Color }
import unicode
import ./trace { Cling }

// A day is far longer than any lesson.
pub type Minutes = Int where 1 <= it <= 1440

// A share that's finer than one unit of a pen's line couldn't be counted.
pub type Parts = Int where 1 <= it <= trace.units_per_line

// `minutes` is how long the liquid takes to climb 10 cm above the ink line.
pub data Liquid { name: Text, minutes: Minutes }

// `clings` has an entry for each of the lab's liquids, in the same order.
pub data Dye { name: Text, color: Color, clings: List<Cling> }
pub data Ingredient { dye: Dye, parts: Parts }
pub data Pen { name: Text, recipe: List<Ingredient> } where recipe.size > 0
pub data Lab { liquids: List<Liquid>, pens: List<Pen> } where liquids.size >= 1, pens.size >= 2

// `line` is none for a mistake in the file as a whole.
pub data Mistake { line: Int?, message: Text }

type Kind = liquid | dye | pen

// A line of the form `KIND NAME: FIELD, FIELD`.
type Entry { line: Int, kind: Kind, name: Text, fields: List<Text> }

fn Entry.mistake(self, message: Str) -> Mistake { Mistake { line: @line, message } }

// Turns tabs, runs of spaces and a word processor's special spaces into single plain ones.
fn with_plain_spaces(text: Str) -> Text { unicode.words(text).join(" ") }

fn key_of(name: Str) -> Text { unicode.name_key(with_plain_spaces(name)) }

pub fn is_same_name(a: Str, b: Str) -> Bool { key_of(a) == key_of(b) }

// Reads a lab file, whose lines may come in any order.
pub fn parse(text: Str) -> Lab {
  entries = parse_entries(text)
  var liquids = List<Liquid>(), dyes = List<Dye>(), pens = List<Pen>()
  for entry in entries {
    if entry.kind is :liquid { liquids.push(parse_liquid(entry)) }
  }

  if liquids.is_empty() {
    fail Mistake { line: none, message: "list at least one liquid" }
  }

  for entry in entries {
    if entry.kind is :dye { dyes.push(parse_dye(entry, liquids)) }
  }

  for entry in entries {
    if entry.kind is :pen { pens.push(parse_pen(entry, dyes)) }
  }

  if pens.size < 2 {
    fail Mistake { line: none, message: "list at least two pens" }
  }

  Lab { liquids, pens }
}

// Turns whatever an editor may show as the end of a line into a line feed. If one were taken for a
// space, a comment would swallow the line below it.
fn with_plain_breaks(text: Str) -> Text {
  var plain = text.replace("\r\n", "\n")
  for ending in ["\r", "\u{b}", "\u{c}", "\u{85}", "\u{2028}", "\u{2029}"] {
    plain = plain.replace(ending, "\n")
  }

  plain
}

fn parse_entries(text: Str) -> List<Entry> {
  var entries = List<Entry>(), names = Set<(Kind, Text)>()
  for index, raw_line in with_plain_breaks(text).lines() {
    line = with_plain_spaces(raw_line)
    if line.is_empty() or line.starts_with("#") { continue }

    entry = parse_entry(index + 1, line)
    if not names.add((entry.kind, key_of(entry.name))) {
      fail entry.mistake("there's already a {entry.kind.name} named \"{entry.name}\"")
    }

    entries.push(entry)
  }

  entries
}

fn parse_entry(line: Int, text: Str) -> Entry {
  if text.chars.any(c => c.is_unsafe_to_print()) {
    fail Mistake { line, message: "the line has a control character" }
  }

  malformed = Mistake { line, message: "expected liquid, dye or pen, then a name and a colon" }
  (head, some(body)) = text.cut(':') else fail malformed
  (word, some(name)) = head.trim().cut(' ') else fail malformed
  kind = Kind.from_name(word.lower_ascii()) else fail malformed
  if name.has(',') { fail Mistake { line, message: "a name can't have a comma" } }

  Entry { line, kind, name, fields: body.split(',').map(field => "{field.trim()}") }
}

// Splits a field such as "3 parts lemon" into its number, and the name after the word.
fn number_before(field: Str, singular: Str) -> (Int, Str)? {
  (digits, after_number) = field.cut(' ')
  (word, name) = (try after_number).cut(' ')
  if word != singular and word != "{singular}s" { return none }

  (try digits.to_int(), name else "")
}

fn parse_liquid(entry: Entry) -> Liquid {
  malformed = entry.mistake("expected the time to climb 10 cm, such as \"12 minutes\"")
  [field] = entry.fields else fail malformed
  (number, "") = number_before(field, "minute") else fail malformed
  minutes = Minutes.of(number) else fail entry.mistake("the minutes must be from 1 to 1440")
  Liquid { name: entry.name, minutes }
}

fn parse_dye(entry: Entry, liquids: [Liquid]) -> Dye {
  color_size = fields_in_color(entry.fields)
  color = parse_color(entry.fields[..color_size].join(","))
    else fail entry.mistake("expected a color first, such as #18a5e6 or gold")

  var given = Map<Int, Cling>()
  for field in entry.fields[color_size..] {
    malformed = entry.mistake("expected a cling such as \"40% in water\", but found \"{field}\"")
    (digits, some(name)) = field.cut_text("% in ") else fail malformed
    number = digits.trim().to_int() else fail malformed
    cling = Cling.of(number) else fail entry.mistake("a cling must be from 0% to 100%")
    liquid = liquids.find_where(listed => is_same_name(listed.name, name))
      else fail entry.mistake("there's no liquid named \"{name}\"")
    if given.has(liquid) { fail entry.mistake("\"{name}\" is listed twice") }

    given[liquid] = cling
  }

  var clings = List<Cling>()
  for index, liquid in liquids {
    cling = given.get(index) else fail entry.mistake("say how it clings in \"{liquid.name}\"")
    clings.push(cling)
  }

  Dye { name: entry.name, color, clings }
}

// A color such as rgb(24, 168, 232) has commas of its own, so it runs to its closing parenthesis.
fn fields_in_color(fields: [Text]) -> Size {
  if not fields[0].has('(') { return 1 }

  if fields.find_where(field => field.has(')')) is some(last) { last + 1 } else { 1 }
}

fn parse_color(text: Str) -> Color? {
  color = try colors.parse(text)
  if color.alpha() == 255 { color } else { none }
}

fn parse_pen(entry: Entry, dyes: [Dye]) -> Pen {
  var recipe = List<Ingredient>()
  for field in entry.fields {
    (number, name) = number_before(field, "part")
      else fail entry.mistake("expected a share such as \"3 parts lemon\", but found \"{field}\"")
    parts = Parts.of(number) else fail entry.mistake("the parts must be from 1 to 1000000")
    dye = dyes.first_where(listed => is_same_name(listed.name, name))
      else fail entry.mistake("there's no dye named \"{name}\"")
    if recipe.any(earlier => earlier.dye.name == dye.name) {
      fail entry.mistake("\"{name}\" is listed twice")
    }

    recipe.push(Ingredient { dye, parts })
  }

  Pen { name: entry.name, recipe }
}
