// What the frames and the worksheets that a run saves show.
import server/scenarios { read_file, read_file_bytes, run_command, write_file }
import ../frame
import ../helpers { look_afresh }
import ../lab { Lab }
import ../main { with_labs }
import ../readers { ink_on, strips_on, without_mystery_ink, words_on }
import ./saved { expect_no_wrong_key, saved_groups, saved_key, saved_sheets, solve, text_of }

// Saves paler.lab, which is the example with less lemon. Its best liquid isn't its first, and its
// best stop isn't the last that's tried.
fn save_paler_lab() -> Lab {
  text = text_of("black-pens.txt").replace("3 parts lemon", "2 parts lemon")
  write_file("paler.lab", text)
  lab.parse(text)
}

test "the frames run from the start to the stop" with scenarios {
  with_labs(() => {
    _ = run_command("trio.lab out")
    first = read_file_bytes("out/frames/00.ppm") else panic("there's no first frame")
    last = read_file_bytes("out/frames/60.ppm") else panic("there's no last frame")
    expect first.starts_with("P6\n492 620\n255\n") and first.size == 15 + 492 * 620 * 3
    expect last.size == first.size and last != first
    expect read_file_bytes("out/frames/61.ppm") is none
  })
}

test "each frame shows the trial in the key, at the time on its clock" with scenarios {
  with_labs(() => {
    listed = save_paler_lab()

    // The mystery isn't used below, so the frames can't give it away.
    key = run_command(
      each(
        "paler.lab out",
        "paler.lab out --mystery marker",
        "paler.lab out --groups 3",
        "paler.lab out --gray",
      )
    ).stdout
    expect key.contains("Use Salt water, and stop at 15:00,")
    for number in 0..=60 {
      now = 15 * number
      looks = List.filled_by(5, pen => look_afresh(listed, pen, 1, now))
      expected = frame.draw(listed.pens, looks, "Salt water", now, 900).ppm()
      is_right = read_file_bytes("out/frames/{number.zero_pad(2)}.ppm") == expected
      expect (number, is_right) == (number, true)
    }
  })
}

test "the worksheet's mystery is the pen that the saved key names" with scenarios {
  (number, name) = each((2, "Fineliner"), (5, "Marker"))
  with_labs(() => {
    printed = run_command("black-pens.txt out --mystery {name}").stdout
    expect printed.ends_with("The mystery is pen {number}, {name}.\n")
    expect read_file("out/answer-key.txt") == printed

    sheet = text_of("out/worksheet.svg")
    for pen in 1..=5 {
      expect (ink_on(sheet, "pen-{pen}") == ink_on(sheet, "mystery")) == (pen == number)
    }
  })
}

test "the worksheet names the trial in the key, and shows each pen as it is then" with scenarios {
  with_labs(() => {
    listed = save_paler_lab()
    key = run_command("paler.lab out --mystery rollerball").stdout
    expect key.contains("Use Salt water, and stop at 15:00, when the wet edge is 96.5 mm above")

    sheet = text_of("out/worksheet.svg")
    expect words_on(sheet).contains(" Time: 15:00 Liquid: Salt water ")

    strips = strips_on(sheet)
    expect strips.map(strip => "{strip.mark} {strip.name}")
      == ["? Mystery ink", "1 Felt tip", "2 Fineliner", "3 Brush pen", "4 Rollerball", "5 Marker"]
    for at, pen in [3, 0, 1, 2, 3, 4] {
      expect strips[at].shows(look_afresh(listed, pen, 1, 900)) and strips[at].dashed_line == 96.5
    }
  })
}

test "each group's worksheet differs only in its letter and its mystery" with scenarios {
  with_labs(() => {
    printed = run_command("black-pens.txt out --minutes 5 --groups 7").stdout
    expect saved_key() == printed and saved_groups() == "ABCDEFG"
    expect_no_wrong_key()

    var answers = List<Text>(), remainders = Set<Text>()
    for letter in "ABCDEFG".chars {
      sheet = text_of("out/worksheet-{letter}.svg")
      answers.push(solve(sheet))
      remainders.add(without_mystery_ink(sheet).replace("Group {letter}", ""))
    }

    expect remainders.size == 1
    expect Set.of(answers[..5]).size == 5 and answers[5..] == answers[..2]
  })
}

test "groups share a mystery before any gets one that's only fair in color" with scenarios {
  with_labs(() => {
    expect run_command("hue_trio.lab out --gray --groups 3").exit_code == 0
    expect saved_sheets().map(sheet => solve(sheet)) == ["3, Black", "3, Black", "3, Black"]
    expect_no_wrong_key()
  })
}

test "neighboring names in capitals don't print over each other" with scenarios {
  with_labs(() => {
    expect run_command("capitals.lab out").exit_code == 0
    [_, first, second] = strips_on(saved_sheets()[0]) else panic("there are two pens")
    expect first.name == "ORANGE MARKER" and second.name == "MAROON MARKER"
    expect second.name_left - first.name_right >= 1.0
  })
}
