const black = Rgb { red: 0, green: 0, blue: 0 }

test "a PPM file has its header, and then the pixels row by row" {
  var canvas = Canvas(2, 2, Rgb { red: 1, green: 2, blue: 3 })
  canvas.set(1, 0, Rgb { red: 7, green: 8, blue: 9 })
  pixels: List<u8> = [1, 2, 3, 7, 8, 9, 1, 2, 3, 1, 2, 3]
  expect canvas.ppm() == concat(["P6\n2 2\n255\n", pixels])
}

test "letters are drawn upright, from left to right" {
  var canvas = Canvas(2 * letter_width, letter_height, look.white)
  canvas.write(0, 0, lettering("l7"), black)
  rows = List.filled_by(font.height, row => {
    List
      .filled_by(11, x => if canvas.get(x * dot, row * dot) == black { "#" } else { "." })
      .join("")
  })

  expect rows.join("\n") == """
    #.....#####
    #.........#
    #........#.
    #.......#..
    #......#...
    #......#...
    #####..#...
    """
}

test "every character but a space leaves a mark, inside its own place" {
  for letter in List.filled_by(128, byte => Char(u8(byte))) + ['…', '墨'] {
    var canvas = Canvas(font.width * dot, letter_height, look.white)
    canvas.write(0, 0, "{letter}", black)
    expect canvas.bytes.has(0) == (letter != ' ')
  }
}

fn marks_of(text: Str) -> List<u8> {
  shown = lettering(text)
  var canvas = Canvas(shown.char_count() * letter_width, letter_height, look.white)
  canvas.write(0, 0, shown, black)
  canvas.bytes
}

test "an exclamation mark isn't drawn as the box for an unknown letter" {
  is_box = marks_of("Wow!") == marks_of("Wow墨")
  expect not is_box
}

test "every key on a keyboard has a shape of its own, apart from case" {
  var keys_by_shape = Map<List<u8>, Text>()
  keys_by_shape[marks_of("墨")] = "墨"
  for byte in u8(' ')..=u8('~') {
    key = "{Char(byte)}".upper_ascii()
    expect keys_by_shape.get_or_insert(marks_of("{Char(byte)}"), key) == key
  }

  // A word processor swaps these in as she types.
  is_plain = marks_of("“‘–—’”") == marks_of("\"'--'\"")
  expect is_plain
}

expect lettering("Zoë’s café pen") == "ZOE'S CAFE PEN"
