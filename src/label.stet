// Fits names onto the worksheet, where they're printed in a font with Arial's widths.
import unicode

// The space for one line. Only ASCII's widths are known, so `columns` is what limits other scripts.
pub data Room { width_mm: F64, font_size_mm: F64, columns: Size }

// In thousandths of the font's size, rounded up.
table arial_width(letter: Char) -> Int? {
  '\''                    => 191
  'i' or 'j' or 'l'       => 223
  '|'                     => 260
  ' ' or '!' or ',' or '.' or '/' or ':' or ';' or 'I' or '['..=']' or 'f' or 't' => 278
  '(' or ')' or '-' or '`' or 'r' or '{' or '}' => 334
  '"'                     => 355
  '*'                     => 390
  '^'                     => 470
  'J' or 'c' or 'k' or 's' or 'v' or 'x'..='z' => 500
  '+' or '<'..='>' or '~' => 584
  'F' or 'T' or 'Z'       => 611
  '&' or 'A' or 'B' or 'E' or 'K' or 'P' or 'S' or 'V' or 'X' or 'Y' => 667
  'C' or 'D' or 'H' or 'N' or 'R' or 'U' or 'w' => 723
  'G' or 'O' or 'Q'       => 778
  'M' or 'm'              => 834
  '%'                     => 890
  'W'                     => 944
  '…'                     => 1000
  '@'                     => 1016
  else                    => none
}

// The rest of ASCII has this width, which is also the guess for a column of any other script.
const usual_width = 557

fn width_of(grapheme: Str) -> Int {
  arial_width(grapheme.char_list()[0]) else (usual_width * unicode.display_width(grapheme))
}

fn Room.holds(self, line: Str) -> Bool {
  if unicode.display_width(line) > @columns { return false }

  thousandths = unicode.graphemes(line).map(grapheme => width_of(grapheme)).sum()
  F64(thousandths) / 1000.0 * @font_size_mm <= @width_mm
}

// Returns as much of a name as fits on one line, with an ellipsis if any is lost.
pub fn shortened(name: Str, room: Room) -> Text {
  var columns = room.columns
  while not room.holds(unicode.truncate(name, columns)) { columns -= 1 }
  unicode.truncate(name, columns)
}

// Breaks a name at its spaces, and shortens any line that's still too wide.
pub fn wrapped(name: Str, room: Room, max_lines: Size) -> List<Text> {
  var lines = List<Text>()
  for word in unicode.words(name) {
    if lines.last() is some(line) and (lines.size == max_lines or room.holds("{line} {word}")) {
      lines[lines.size - 1].add(" {word}")
    } else {
      lines.push(word)
    }
  }

  lines.map(line => shortened(line, room))
}
