// A small font of capitals, for the labels in a frame.

pub const width = 5
pub const height = 7

pub fn has_dot(letter: Char, column: Size, row: Size) -> Bool {
  require column < width, row < height

  rows_of(letter)[row * (width + 1) + column] == '#'
}

// Each letter's rows, from the top down. Anything else is drawn as a box.
table rows_of(letter: Char) -> Str {
  'A'  => ".###. #...# #...# ##### #...# #...# #...#"
  'B'  => "####. #...# #...# ####. #...# #...# ####."
  'C'  => ".###. #...# #.... #.... #.... #...# .###."
  'D'  => "####. #...# #...# #...# #...# #...# ####."
  'E'  => "##### #.... #.... ####. #.... #.... #####"
  'F'  => "##### #.... #.... ####. #.... #.... #...."
  'G'  => ".###. #...# #.... #.### #...# #...# .###."
  'H'  => "#...# #...# #...# ##### #...# #...# #...#"
  'I'  => ".###. ..#.. ..#.. ..#.. ..#.. ..#.. .###."
  'J'  => "..### ...#. ...#. ...#. ...#. #..#. .##.."
  'K'  => "#...# #..#. #.#.. ##... #.#.. #..#. #...#"
  'L'  => "#.... #.... #.... #.... #.... #.... #####"
  'M'  => "#...# ##.## #.#.# #.#.# #...# #...# #...#"
  'N'  => "#...# ##..# ##..# #.#.# #..## #..## #...#"
  'O'  => ".###. #...# #...# #...# #...# #...# .###."
  'P'  => "####. #...# #...# ####. #.... #.... #...."
  'Q'  => ".###. #...# #...# #...# #.#.# #..#. .##.#"
  'R'  => "####. #...# #...# ####. #.#.. #..#. #...#"
  'S'  => ".#### #.... #.... .###. ....# ....# ####."
  'T'  => "##### ..#.. ..#.. ..#.. ..#.. ..#.. ..#.."
  'U'  => "#...# #...# #...# #...# #...# #...# .###."
  'V'  => "#...# #...# #...# #...# #...# .#.#. ..#.."
  'W'  => "#...# #...# #...# #.#.# #.#.# ##.## #...#"
  'X'  => "#...# #...# .#.#. ..#.. .#.#. #...# #...#"
  'Y'  => "#...# #...# .#.#. ..#.. ..#.. ..#.. ..#.."
  'Z'  => "##### ....# ...#. ..#.. .#... #.... #####"
  '0'  => ".###. #...# #..## #.#.# ##..# #...# .###."
  '1'  => "..#.. .##.. ..#.. ..#.. ..#.. ..#.. .###."
  '2'  => ".###. #...# ....# ...#. ..#.. .#... #####"
  '3'  => "####. ....# ....# .###. ....# ....# ####."
  '4'  => "...#. ..##. .#.#. #..#. ##### ...#. ...#."
  '5'  => "##### #.... ####. ....# ....# #...# .###."
  '6'  => "..##. .#... #.... ####. #...# #...# .###."
  '7'  => "##### ....# ...#. ..#.. .#... .#... .#..."
  '8'  => ".###. #...# #...# .###. #...# #...# .###."
  '9'  => ".###. #...# #...# .#### ....# ...#. .##.."
  ' '  => "..... ..... ..... ..... ..... ..... ....."
  '.'  => "..... ..... ..... ..... ..... ..... ..#.."
  '…'  => "..... ..... ..... ..... ..... ..... #.#.#"
  ':'  => "..... ..... ..#.. ..... ..... ..#.. ....."
  '-'  => "..... ..... ..... .###. ..... ..... ....."
  '+'  => "..... ..#.. ..#.. ##### ..#.. ..#.. ....."
  '/'  => "....# ....# ...#. ..#.. .#... #.... #...."
  '('  => "...#. ..#.. .#... .#... .#... ..#.. ...#."
  ')'  => ".#... ..#.. ...#. ...#. ...#. ..#.. .#..."
  '%'  => "##..# ##..# ...#. ..#.. .#... #..## #..##"
  '#'  => ".#.#. .#.#. ##### .#.#. ##### .#.#. .#.#."
  '&'  => ".##.. #..#. #.#.. .#... #.#.# #..#. .##.#"
  '\'' => "..#.. ..#.. ..... ..... ..... ..... ....."
  '"'  => ".#.#. .#.#. ..... ..... ..... ..... ....."
  '`'  => ".#... ..#.. ..... ..... ..... ..... ....."
  '!'  => "..#.. ..#.. ..#.. ..#.. ..#.. ..... ..#.."
  '?'  => ".###. #...# ....# ...#. ..#.. ..... ..#.."
  ','  => "..... ..... ..... ..... ..... ..#.. .#..."
  ';'  => "..... ..... ..#.. ..... ..... ..#.. .#..."
  '*'  => "..... #.#.# .###. ##### .###. #.#.# ....."
  '='  => "..... ..... ##### ..... ##### ..... ....."
  '<'  => "...#. ..#.. .#... #.... .#... ..#.. ...#."
  '>'  => ".#... ..#.. ...#. ....# ...#. ..#.. .#..."
  '['  => ".###. .#... .#... .#... .#... .#... .###."
  ']'  => ".###. ...#. ...#. ...#. ...#. ...#. .###."
  '{'  => "...## ..#.. ..#.. .#... ..#.. ..#.. ...##"
  '}'  => "##... ..#.. ..#.. ...#. ..#.. ..#.. ##..."
  '\\' => "#.... #.... .#... ..#.. ...#. ....# ....#"
  '|'  => "..#.. ..#.. ..#.. ..#.. ..#.. ..#.. ..#.."
  '_'  => "..... ..... ..... ..... ..... ..... #####"
  '^'  => "..#.. .#.#. #...# ..... ..... ..... ....."
  '~'  => "..... ..... .#... #.#.# ...#. ..... ....."
  '$'  => "..#.. .#### #.#.. .###. ..#.# ####. ..#.."
  '@'  => ".###. #...# #.### #.#.# #.### #.... .###."
  else => "..... ##### #...# #...# #...# ##### ....."
}
