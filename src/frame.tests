import ./helpers { lab_of, look_of }

fn frame_of(looks: [Look], name: Str = "Pen", liquid_name: Str = "Water") -> Canvas {
  recipe = lab_of(["1 part cyan", "1 part cyan"]).pens[0].recipe
  draw(looks.map(_ => Pen { name, recipe }), looks, liquid_name, 1440 * 60, 1440 * 60)
}

test "above the wet edge, a frame is pixel for pixel one with no ink" {
  seconds = each(0, 1, 100, 600)
  runner = look_of("1 part cyan", seconds)
  (with_ink, without) = (frame_of([runner]), frame_of([look_of("1 part filler", seconds)]))
  edge_row = surface - runner.edge * cell_height
  is_same_row = List.filled_by(edge_row + 1, y => {
    List.filled_by(with_ink.width, x => with_ink.get(x, y) == without.get(x, y)).all(same => same)
  })

  expect is_same_row.find(false) == edge_row
}

test "each band is drawn in its own pen's lane, at its height on the ruler" {
  picture = frame_of([look_of("1 part magenta"), look_of("1 part yellow")])
  (first, second) = (lane_left(0) + lane_width / 2, lane_left(1) + lane_width / 2)
  zero = surface - ink_line * cell_height
  (magenta, yellow) = (picture.get(first, zero - 49 * mm), picture.get(second, zero - 20 * mm))
  expect magenta.red > 140 and magenta.green < 40
  expect yellow.red > 190 and yellow.green > 130 and yellow.blue < 40
  expect picture.get(first, zero - 20 * mm).blue > 220
  expect picture.get(second, zero - 49 * mm).blue > 220
}

test "any names fit in a frame" (name: Text, liquid_name: Text) {
  expect frame_of([Look.blank(), Look.blank()], name, liquid_name).height == frame_height
}

test "a long name is wrapped, and then cut short" {
  expect label("Felt tip") == ["FELT TIP"]
  expect label("Mr Okafor's best fountain pen") == ["MR", "OKAFOR'S …"]
  expect label("Tintenschreiber") == ["TINTENSCH…"]
  expect frame_of([Look.blank()], "W".repeat(500), "W".repeat(500)).width == min_width
}

expect [0, 1, 30, last].map(number => time_of(number, 450)) == [0, 7, 225, 450]
