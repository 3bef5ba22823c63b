// A picture in memory, which can be saved as a PPM file.
import text_search
import ./font
import ./look { Rgb }

// Each dot of a letter is a square of this many pixels.
const dot = 2

pub const letter_width = (font.width + 1) * dot
pub const letter_height = font.height * dot

// `bytes` has the red, green and blue of each pixel, row by row from the top.
pub type Canvas { pub readonly width: Size, pub readonly height: Size, bytes: List<u8> }

pub fn Canvas.new(width: Size, height: Size, background: Rgb) -> Canvas {
  var canvas = Canvas { width, height, bytes: List.filled(width * height * 3, u8(0)) }
  canvas.fill(0, 0, width, height, background)
  canvas
}

fn Canvas.offset(self, x: Int, y: Int) -> Size {
  require 0 <= x < @width, 0 <= y < @height

  (y * @width + x) * 3
}

pub fn Canvas.get(self, x: Int, y: Int) -> Rgb {
  at = @offset(x, y)
  Rgb { red: @bytes[at], green: @bytes[at + 1], blue: @bytes[at + 2] }
}

pub fn Canvas.set(edit self, x: Int, y: Int, color: Rgb) {
  at = @offset(x, y)
  @bytes[at] = color.red
  @bytes[at + 1] = color.green
  @bytes[at + 2] = color.blue
}

pub fn Canvas.fill(edit self, left: Int, top: Int, width: Int, height: Int, color: Rgb) {
  for y in top..top + height {
    for x in left..left + width { @set(x, y, color) }
  }
}

// Returns text as the font can best show it: in capitals, with no accents.
pub fn lettering(text: Str) -> Text { text_search.fold(text).upper_ascii().replace("’", "'") }

// Draws text that has been through `lettering`, and that the caller has made room for.
pub fn Canvas.write(edit self, left: Int, top: Int, text: Str, color: Rgb) {
  for at, letter in text.char_list() {
    for row in 0..font.height {
      for column in 0..font.width {
        if font.has_dot(letter, column, row) {
          @fill(left + at * letter_width + column * dot, top + row * dot, dot, dot, color)
        }
      }
    }
  }
}

pub fn Canvas.write_centered(edit self, middle: Int, top: Int, text: Str, color: Rgb) {
  @write(middle - (text.char_count() * letter_width - dot) / 2, top, text, color)
}

pub fn Canvas.ppm(self) -> List<u8> { concat(["P6\n{@width} {@height}\n255\n", @bytes]) }
