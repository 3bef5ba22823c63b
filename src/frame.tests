import ./font
import ./helpers { lab_of, look_of }

fn frame_of(looks: [Look], name: Str = "Pen", liquid_name: Str = "Water") -> Canvas {
  recipe = lab_of(["1 part cyan", "1 part cyan"]).pens[0].recipe
  draw(looks.map(_ => Pen { name, recipe }), looks, liquid_name, 1440 * 60, 1440 * 60)
}

test "above the wet edge, a frame is pixel for pixel one with no ink" {
  seconds = each(0, 1, 100, 600)
  runner = look_of("1 part cyan", seconds)
  (with_ink, without) = (frame_of([runner]), frame_of([look_of("1 part filler", seconds)]))
  edge_row = surface - runner.edge * cell_height
  is_same_row = List.filled_by(edge_row + 1, y => {
    List.filled_by(with_ink.width, x => with_ink.get(x, y) == without.get(x, y)).all(same => same)
  })

  expect is_same_row.find(false) == edge_row
}

test "each band is drawn in its own pen's lane, at its height on the ruler" {
  picture = frame_of([look_of("1 part magenta"), look_of("1 part yellow")])
  (first, second) = (lane_left(0) + lane_width / 2, lane_left(1) + lane_width / 2)
  zero = surface - ink_line * cell_height
  (magenta, yellow) = (picture.get(first, zero - 49 * mm), picture.get(second, zero - 20 * mm))
  expect magenta.red > 140 and magenta.green < 40
  expect yellow.red > 190 and yellow.green > 130 and yellow.blue < 40
  expect picture.get(first, zero - 20 * mm).blue > 220
  expect picture.get(second, zero - 49 * mm).blue > 220
}

// Returns the marks of one color in a line of the picture, as text with single spaces.
fn read_line(picture: Canvas, left: Int, right: Int, top: Int, color: Rgb) -> Text {
  var line = "", x = left
  while x + letter_width <= right {
    if "ABCDEFGHIJKLMNOPQRSTUVWXYZ0123456789:/".char_list()
          .first_where(letter => has_letter(picture, x, top, letter, color))
        is some(letter) {
      line.push_char(letter)
      x += letter_width
    } else {
      line.add(" ")
      x += 1
    }
  }

  line.words().list().join(" ")
}

fn has_letter(picture: Canvas, left: Int, top: Int, letter: Char, color: Rgb) -> Bool {
  for row in 0..font.height {
    for column in 0..font.width {
      is_marked = picture.get(left + 2 * column, top + 2 * row) == color
      if is_marked != font.has_dot(letter, column, row) { return false }
    }
  }

  true
}

test "a frame is labeled with its liquid, its clock, and each lane's own pen" {
  pens = lab_of(["1 part cyan", "1 part green", "1 part soot"]).pens
  picture = draw(pens, pens.map(_ => Look.blank()), "Salt water", 450, 900)
  expect read_line(picture, 0, picture.width, 16, chalk) == "SALT WATER 7:30 / 15:00"
  for at in 0..3 {
    (left, right) = (lane_left(at), lane_left(at + 1))
    expect read_line(picture, left, right, paper_top + 2 * mm, pencil) == "{at + 1}"
    expect read_line(picture, left, right, dish_bottom + 12, chalk) == "PEN {at + 1}"
  }
}

test "the bar under the heading fills as the clock runs" {
  pens = lab_of(["1 part cyan", "1 part green"]).pens
  (now, filled) = each((0, 0), (225, 110), (900, 440))
  picture = draw(pens, pens.map(_ => Look.blank()), "Water", now, 900)
  expect List.filled_by(picture.width, x => picture.get(x, 40)).count(dot => dot == chalk) == filled
}

test "the ruler counts millimeters from the ink line" {
  picture = frame_of([look_of("1 part soot", 0)])
  dark_rows = List
    .filled_by(surface, y => y)
    .filter(y => y >= paper_top and picture.get(lane_left(0) + lane_width / 2, y).red < 20)

  // The line of ink is 2 mm thick, and is centered on the ruler's zero.
  expect dark_rows.size == 8
  for height in 0..=100 by 10 {
    y = dark_rows[4] - 4 * height
    expect picture.get(ruler_width - 10, y) == faint
    expect read_line(picture, 0, ruler_width, y - letter_height / 2, faint) == "{height}"
  }
}

// The paper lets through all of its own color where there's no ink.
fn is_seen_through(seen: u8, paper: u8, ink: u8) -> Bool {
  (Int(seen) - Int(paper) * max(ink, 8) / 255).abs() <= 1
}

test "the middle of each lane has its own strip's color at every height" {
  seconds = each(0, 40, 600)
  looks = ["1 part cyan, 1 part yellow", "1 part magenta", "1 part green, 1 part soot"].map(
    recipe => look_of(recipe, seconds)
  )
  (with_ink, without) =
    (frame_of(looks), frame_of(looks.map(_ => look_of("1 part filler", seconds))))
  for at, look in looks {
    for cell, ink in look.cells {
      (x, y) = (lane_left(at) + lane_width / 2, surface - 1 - cell * cell_height)
      (seen, paper) = (with_ink.get(x, y), without.get(x, y))
      expect is_seen_through(seen.red, paper.red, ink.red)
      expect is_seen_through(seen.green, paper.green, ink.green)
      expect is_seen_through(seen.blue, paper.blue, ink.blue)

      // Dry paper is lighter, so the wet edge shows where the strip has it.
      expect (paper.red > 240) == (cell >= look.edge)
    }
  }
}

test "any names fit in a frame" (name: Text, liquid_name: Text) {
  expect frame_of([Look.blank(), Look.blank()], name, liquid_name).height == frame_height
}

test "a long name is wrapped, and then cut short" {
  expect name_lines("Felt tip") == ["FELT TIP"]
  expect name_lines("Mr Okafor's best fountain pen") == ["MR", "OKAFOR'S …"]
  expect name_lines("Tintenschreiber") == ["TINTENSCH…"]
  expect frame_of([Look.blank()], "W".repeat(500), "W".repeat(500)).width == min_width
}

expect [0, 1, 30, last].map(number => time_of(number, 450)) == [0, 7, 225, 450]
