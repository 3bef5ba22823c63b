// One frame of the animation: the pens' strips hanging side by side in a dish of liquid.
import unicode/wrapping
import ./canvas { Canvas, letter_height, letter_width, lettering }
import ./lab { Pen }
import ./look { Look, Rgb, white }
import ./stopwatch { Seconds, clock }
import ./strip
import ./trace { cells_per_mm, ink_line }

// The frames are numbered from 0, the start, to this one, the stop.
pub const last = 60

// These are in pixels. Each pen has a lane, with its strip in the middle.
const cell_height = 2
const mm = cell_height * cells_per_mm
const ruler_width = 76
const lane_width = 132
const paper_width = 72
const paper_top = 64
const surface = paper_top + 8 * mm + strip.height * cell_height
const paper_bottom = surface + 4 * mm
const dish_bottom = surface + 7 * mm
const line_height = letter_height + 6
const frame_height = dish_bottom + 16 + 2 * line_height
const min_width = 480
const margin = 20

const wall = Rgb { red: 34, green: 42, blue: 54 }
const chalk = Rgb { red: 232, green: 236, blue: 240 }
const faint = Rgb { red: 128, green: 142, blue: 160 }
const pencil = Rgb { red: 130, green: 128, blue: 124 }
const liquid = Rgb { red: 62, green: 100, blue: 132 }
const dry_paper = Rgb { red: 253, green: 250, blue: 241 }
const wet_paper = Rgb { red: 229, green: 232, blue: 231 }
const wet_edge = Rgb { red: 204, green: 211, blue: 214 }
const dipped_paper = Rgb { red: 168, green: 196, blue: 214 }

// Returns the time that a frame shows. Frames are evenly spaced, so the edge is seen to slow.
pub fn time_of(number: Size, stop: Seconds) -> Seconds {
  require number <= last

  stop * number / last
}

pub fn draw(pens: [Pen], looks: [Look], liquid_name: Str, now: Seconds, stop: Seconds) -> Canvas {
  require pens.size == looks.size

  var picture = Canvas(max(lane_left(pens.size) + margin, min_width), frame_height, wall)
  draw_heading(edit picture, liquid_name, now, stop)
  draw_ruler(edit picture)
  picture.fill(ruler_width, surface, pens.size * lane_width, dish_bottom - surface, liquid)
  for at, pen in pens {
    middle = lane_left(at) + lane_width / 2
    draw_strip(edit picture, middle - paper_width / 2, looks[at])
    picture.write_centered(middle, paper_top + 2 * mm, "{at + 1}", pencil)
    for row, line in name_lines(pen.name) {
      picture.write_centered(middle, dish_bottom + 12 + row * line_height, line, chalk)
    }
  }

  picture
}

fn lane_left(pen: Int) -> Int { ruler_width + pen * lane_width }

fn draw_heading(edit picture: Canvas, liquid_name: Str, now: Seconds, stop: Seconds) {
  room = picture.width - 2 * margin
  time = "{clock(now)} / {clock(stop)}"
  name = shortened(lettering(liquid_name), room / letter_width - time.size - 2)
  picture.write(margin, 16, name, chalk)
  picture.write(margin + room - time.size * letter_width, 16, time, chalk)
  picture.fill(margin, 40, room, 2, liquid)
  picture.fill(margin, 40, room * now / stop, 2, chalk)
}

// The ruler starts at the ink line.
fn draw_ruler(edit picture: Canvas) {
  for height in 0..=100 by 5 {
    y = surface - ink_line * cell_height - height * mm
    length = if height % 10 == 0 { 10 } else { 5 }
    picture.fill(ruler_width - length, y, length, 1, faint)
    if height % 10 == 0 {
      picture.write(margin, y - letter_height / 2, "{height}".pad_start(3), faint)
    }
  }

  picture.write(margin, paper_top, " MM", faint)
}

fn draw_strip(edit picture: Canvas, left: Int, look: Look) {
  for y in paper_top..paper_bottom {
    cell = (surface - 1 - y).floor_div(cell_height)
    paper = paper_at(cell, look.edge)
    ink = if 0 <= cell < strip.height { look.cells[cell] } else { white }
    for x in 0..paper_width {
      picture.set(left + x, y, inked(paper, grain(left + x, y), ink, thickness(x)))
    }
  }

  // Pencil marks at the sides show where the ink line was drawn.
  for x in [left, left + paper_width - 5] {
    picture.fill(x, surface - ink_line * cell_height, 5, 1, pencil)
  }
}

fn paper_at(cell: Int, edge: Size) -> Rgb {
  if cell < 0 { return dipped_paper }
  if cell >= edge { return dry_paper }
  if cell == edge - 1 { wet_edge } else { wet_paper }
}

// Returns how thick the ink is across the strip, from 1 in the middle to nothing at the sides.
fn thickness(x: Int) -> F64 {
  from_middle = (F64(x) + 0.5 - F64(paper_width) / 2.0) / (0.33 * F64(paper_width))
  (-from_middle.powi(4) * 1.6).exp()
}

// Returns a brightness just under 1 that varies like the fibers, and is the same in every frame.
fn grain(x: Int, y: Int) -> F64 {
  mixed = (u32.wrap(x) *% 0x9e37_79b1) ^ (u32.wrap(y / 3) *% 0x85eb_ca6b)
  1.0 - F64((mixed *% 0xc2b2_ae35) >> 29) * 0.003
}

fn inked(paper: Rgb, brightness: F64, ink: Rgb, strength: F64) -> Rgb {
  Rgb {
    red: filtered(F64(paper.red) * brightness, ink.red, strength),
    green: filtered(F64(paper.green) * brightness, ink.green, strength),
    blue: filtered(F64(paper.blue) * brightness, ink.blue, strength),
  }
}

fn filtered(light: F64, ink: u8, strength: F64) -> u8 {
  // Pure black would stay black however thin it got.
  passed = if ink == 255 { 1.0 } else { (F64(max(ink, 8)) / 255.0).pow(strength) }
  u8((light * passed).round().to_int_clamped(0, 255))
}

// Fits a pen's name into two lines under its strip.
fn name_lines(name: Str) -> List<Text> {
  room = lane_width / letter_width - 1
  var lines = wrapping.at_spaces(lettering(name), F64(room), word => F64(word.char_count()))
  if lines.size > 2 { lines = [lines[0], lines[1..].join(" ")] }
  lines.map(line => shortened(line, room))
}

fn shortened(text: Str, room: Int) -> Text {
  letters = text.char_list()
  if letters.size <= room { return text }

  letters[..room - 1].map(letter => "{letter}").join("") + "…"
}
