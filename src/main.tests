// These tests run the real main on a simulated machine.
import server/scenarios {
  CommandResult, main_host, read_file, read_file_bytes, run_command, set_disk_fault, start_command,
  wait, write_file,
}
import ./helpers { ink_of, look_afresh }
import ./readers { blanks_on, is_all_gray, page_length, strips_on, words_on }

// golden/ has the labs that the tests run, and the keys that they should print.
const golden = embed "golden/"
const examples = embed "../examples/"

const letters = "ABCDEFGHIJKLMNOPQRSTUVWXYZ"

// Runs a test's commands on a machine that starts with the files in golden/ and examples/.
fn with_labs(scene: fn()) {
  scenarios.run(main, autostart: false, files: golden[..] + examples[..], scene)
}

fn text_of(path: Str) -> Text { read_file(path) else panic("there's no file {path}") }

// Saves paler.lab, which is the example with less lemon. Its best liquid isn't its first, and its
// best stop isn't the last that's tried.
fn save_paler_lab() -> Lab {
  text = text_of("black-pens.txt").replace("3 parts lemon", "2 parts lemon")
  write_file("paler.lab", text)
  lab.parse(text)
}

test "the report gives the trial, each pen's bands, and the mystery" with scenarios {
  expected = """
    The best stop in each liquid, within 20 minutes. It takes 25 points to tell two strips apart.

    Liquid  Stop  Distinct pens  Distinct pairs     Weakest
    Water   2:00         1 of 3          2 of 3  212 points

    Use Water, and stop at 2:00, when the wet edge is 100 mm above the ink line.

    1. First can't be told from Second (0 points).
       Rose  1,000,000 units  49 mm  Rf 0.49

    2. Second can't be told from First (0 points).
       Pink  1,000,000 units  49 mm  Rf 0.49

    3. Odd one is most like Second (212 points).
       Soot  1,000,000 units  0 mm  Rf 0.00

    The mystery is pen 3, Odd one.

    """
  with_labs(() => {
    expect run_command("trio.lab out") == CommandResult { stdout: expected }
  })
}

test "the example's pens are clearest in salt water, if there's time" with scenarios {
  with_labs(() => {
    expect run_command("black-pens.txt out").stdout.contains("Use Salt water, and stop at 16:00,")
    expect run_command("black-pens.txt out --minutes 2").stdout
      .contains("Use Salt water, and stop at 2:00,")
  })
}

test "she can name the mystery, unless it has a twin" with scenarios {
  with_labs(() => {
    expect run_command("black-pens.txt out --mystery marker").stdout
      .ends_with("The mystery is pen 5, Marker.\n")

    refused = run_command("trio.lab out --mystery second")
    expect refused.exit_code == 1 and not refused.stdout.contains("mystery")
    expect refused.stderr
      == "inkclimb: Second can't be told apart in the clearest trial, so it can't be the mystery\n"
  })
}

test "she can name the mystery just as her lab file spells it" with scenarios {
  with_labs(() => {
    listed = lab.parse(text_of("pair.lab") + "pen Felt  tip: 1 part rose")
    expect find_pen(listed, "Felt  tip") == 2
  })
}

test "with only twins, the report says why there's no mystery" with scenarios {
  with_labs(() => {
    outcome = run_command("twins.lab out")
    expect outcome.exit_code == 1
    expect outcome.stdout.contains("1. First can't be told from Second (0 points).")
    expect outcome.stderr
      == "inkclimb: no pen can be told from all the others, so there's no mystery\n"
  })
}

test "the frames run from the start to the stop" with scenarios {
  with_labs(() => {
    _ = run_command("trio.lab out")
    first = read_file_bytes("out/frames/00.ppm") else panic("there's no first frame")
    last = read_file_bytes("out/frames/60.ppm") else panic("there's no last frame")
    expect first.starts_with("P6\n492 620\n255\n") and first.size == 15 + 492 * 620 * 3
    expect last.size == first.size and last != first
    expect read_file_bytes("out/frames/61.ppm") is none
  })
}

test "each frame shows the trial in the key, at the time on its clock" with scenarios {
  with_labs(() => {
    listed = save_paler_lab()

    // The mystery isn't used below, so the frames can't give it away.
    key = run_command(
      each(
        "paler.lab out",
        "paler.lab out --mystery marker",
        "paler.lab out --groups 3",
        "paler.lab out --gray",
      )
    ).stdout
    expect key.contains("Use Salt water, and stop at 15:00,")
    for number in 0..=60 {
      now = 15 * number
      looks = List.filled_by(5, pen => look_afresh(listed, pen, 1, now))
      expected = frame.draw(listed.pens, looks, "Salt water", now, 900).ppm()
      is_right = read_file_bytes("out/frames/{number.zero_pad(2)}.ppm") == expected
      expect (number, is_right) == (number, true)
    }
  })
}

test "the worksheet's mystery is the pen that the saved key names" with scenarios {
  (number, name) = each((2, "Fineliner"), (5, "Marker"))
  with_labs(() => {
    printed = run_command("black-pens.txt out --mystery {name}").stdout
    expect printed.ends_with("The mystery is pen {number}, {name}.\n")
    expect read_file("out/answer-key.txt") == printed

    sheet = text_of("out/worksheet.svg")
    for pen in 1..=5 {
      expect (ink_of(sheet, "pen-{pen}") == ink_of(sheet, "mystery")) == (pen == number)
    }
  })
}

test "the worksheet names the trial in the key, and shows each pen as it is then" with scenarios {
  with_labs(() => {
    listed = save_paler_lab()
    key = run_command("paler.lab out --mystery rollerball").stdout
    expect key.contains("Use Salt water, and stop at 15:00, when the wet edge is 96.5 mm above")

    sheet = text_of("out/worksheet.svg")
    expect words_on(sheet).contains(" Time: 15:00 Liquid: Salt water ")

    strips = strips_on(sheet)
    expect strips.map(strip => "{strip.mark} {strip.name}")
      == ["? Mystery ink", "1 Felt tip", "2 Fineliner", "3 Brush pen", "4 Rollerball", "5 Marker"]
    for at, pen in [3, 0, 1, 2, 3, 4] {
      expect strips[at].shows(look_afresh(listed, pen, 1, 900)) and strips[at].dashed_line == 96.5
    }
  })
}

test "a run with no mystery doesn't leave an earlier run's worksheet" with scenarios {
  with_labs(() => {
    expect run_command("trio.lab out").exit_code == 0
    expect read_file("out/worksheet.svg") is not none
    expect run_command(each("twins.lab out", "trio.lab out --mystery first")).exit_code == 1
    expect read_file("out/worksheet.svg") is none
  })
}

test "a run removes every lettered worksheet, and no other file" with scenarios {
  others: List<Str> = [
    "worksheet-old.svg", "worksheet-a.svg", "worksheet-AA.svg", "worksheet-[.svg",
    "worksheet-A.pdf",
  ]
  with_labs(() => {
    for letter in letters.chars { write_file("out/worksheet-{letter}.svg", "old") }
    for name in others { write_file("out/{name}", "hers") }
    _ = run_command(each("pair.lab out", "twins.lab out"))
    for letter in letters.chars { expect read_file("out/worksheet-{letter}.svg") is none }
    for name in others { expect read_file("out/{name}") == "hers" }
  })
}

// Returns the pen that a student would match with a worksheet's mystery, as in "2, Black".
fn solve(sheet: Str) -> Text {
  strips = strips_on(sheet)
  answers = strips[1..].filter(strip => strip.ink == strips[0].ink)
  expect answers.size == 1
  "{answers[0].mark}, {answers[0].name}"
}

fn saved_key() -> Text { text_of("out/answer-key.txt") }

fn saved_groups() -> Text {
  letters.char_list()
    .filter(letter => read_file("out/worksheet-{letter}.svg") is not none)
    .map(letter => "{letter}")
    .join("")
}

// Checks that each worksheet in the folder has the mystery that the key there gives for it.
fn expect_no_wrong_key() {
  if read_file("out/worksheet.svg") is some(sheet) {
    expect saved_key().ends_with("The mystery is pen {solve(sheet)}.\n")
  }

  for letter in letters.chars {
    sheet = read_file("out/worksheet-{letter}.svg") else continue
    sections = saved_key()
      .split_text("\n\n")
      .filter(part => part.starts_with("Group") and part.lines()[0].contains(" {letter}"))
    expect sections.size == 1 and sections[0].trim().ends_with("\n4. Pen {solve(sheet)}")
    expect words_on(sheet).contains(" Group {letter} ")
  }
}

test "each group's worksheet differs only in its letter and its mystery" with scenarios {
  with_labs(() => {
    printed = run_command("black-pens.txt out --minutes 5 --groups 7").stdout
    expect saved_key() == printed and saved_groups() == "ABCDEFG"
    expect_no_wrong_key()

    var answers = List<Text>(), remainders = Set<Text>()
    for letter in "ABCDEFG".chars {
      sheet = text_of("out/worksheet-{letter}.svg")
      answers.push(solve(sheet))
      remainders.add(
        sheet.replace("mystery' {ink_of(sheet, "mystery")}", "").replace("Group {letter}", "")
      )
    }

    expect remainders.size == 1
    expect Set.of(answers[..5]).size == 5 and answers[5..] == answers[..2]
  })
}

test "whatever fails, a worksheet is never left beside another run's key" with scenarios {
  with_labs(() => {
    expect run_command("pair.lab out --mystery red").exit_code == 0
    outcome = simulate(() => run_command("pair.lab out --mystery black"))
    expect_no_wrong_key()
    if outcome.exit_code == 0 {
      expect read_file("out/worksheet.svg") is not none
      expect read_file("out/answer-key.txt") == outcome.stdout
    }
  })
}

// The simulation only has time for a few of a run's many writes, so these are the ones that matter.
test "a file that can't be saved is reported, and leaves no worksheet with a wrong key"
    with scenarios {
  name = each("worksheet.svg", "frames/00.ppm", "frames/60.ppm", "answer-key.txt")
  with_labs(() => {
    expect run_command("pair.lab out --mystery red").exit_code == 0
    main_host().edit_disk(disk => { disk.denied = ["out/{name}"] })
    outcome = run_command("pair.lab out --mystery black")
    expect outcome.exit_code == 3 and outcome.stderr.starts_with("inkclimb: out/{name}: ")

    main_host().edit_disk(disk => { disk.denied = [] })
    expect (read_file("out/worksheet.svg") is not none) == (name == "worksheet.svg")
    expect_no_wrong_key()
  })
}

test "whatever fails, no group's worksheet is left beside another run's key" with scenarios {
  with_labs(() => {
    expect run_command("pair.lab out --mystery red --groups 3").exit_code == 0
    outcome = simulate(() => run_command("pair.lab out --mystery black --groups 2"))
    expect_no_wrong_key()
    if outcome.exit_code == 0 {
      expect saved_groups() == "AB" and saved_key() == outcome.stdout
    }
  })
}

test "a class set that's stopped at a file, and then loses power, has no wrong key" with scenarios {
  name = each("worksheet-B.svg", "worksheet.svg", "frames/00.ppm", "answer-key.txt")
  with_labs(() => {
    expect run_command("pair.lab out --mystery red --groups 3").exit_code == 0
    main_host().edit_disk(disk => { disk.denied = ["out/{name}"] })
    outcome = run_command("pair.lab out --mystery black --groups 2")
    expect outcome.exit_code == 3 and outcome.stderr.starts_with("inkclimb: out/{name}: ")

    main_host().edit_disk(disk => {
      disk.denied = []
      disk.restart(0)
    })

    if not name.starts_with("worksheet") { expect saved_groups() == "" }
    expect_no_wrong_key()
  })
}

// test/at-once.sh races real processes, which doesn't always show a missing lock.
test "a run waits for one that's still saving in its folder" with scenarios {
  with_labs(() => {
    write_file("out/worksheet.svg", "old")
    write_file("out/frames/00.ppm", "old")
    set_disk_fault(:stalled("out/frames"))
    first = start_command("pair.lab out --mystery red")
    wait(1s)
    expect read_file("out/worksheet.svg") is none

    // A run that didn't wait would remove this before it reached the folder that's held up.
    write_file("out/worksheet.svg", "untouched")
    second = start_command("pair.lab out --mystery black")
    wait(1s)
    expect read_file("out/worksheet.svg") == "untouched"

    set_disk_fault(:ok)
    expect first.wait_for_exit(1m) == 0 and second.wait_for_exit(1m) == 0
    expect read_file("out/answer-key.txt") == second.stdout()
    expect read_file("out/worksheet.svg") is not none
    expect_no_wrong_key()
  })
}

test "a lab file that has the name of the key isn't replaced" with scenarios {
  with_labs(() => {
    write_file("out/answer-key.txt", text_of("pair.lab"))
    outcome = run_command("out/answer-key.txt out")
    expect read_file("out/answer-key.txt") == text_of("pair.lab")
    expect outcome == CommandResult {
      exit_code: 3,
      stderr: "inkclimb: out/answer-key.txt: it's the lab file, so save in another folder\n",
    }
  })
}

test "an output folder that can't be made is reported" with scenarios {
  with_labs(() => {
    outcome = run_command("trio.lab twins.lab")
    expect outcome.exit_code == 3 and outcome.stderr.starts_with("inkclimb: twins.lab")
  })
}

table BadInput | arguments: Str                 | message: Str {
  missing_file | "lost.lab out"                 | "lost.lab: no such file or folder"
  wrong_line   | "wrong.lab out"                | `wrong.lab:7: there's no dye named "teal"`
  empty_file   | "empty.lab out"                | "empty.lab: list at least one liquid"
  unknown_pen  | "trio.lab out --mystery quill" | `there's no pen named "quill"`
}

test "bad input is refused with its reason" with scenarios {
  with_labs(() => {
    for bad in BadInput.all {
      expect run_command(bad.arguments)
        == CommandResult { exit_code: 2, stderr: "inkclimb: {bad.message}\n" }
    }

    expect run_command("trio.lab out --minutes 0").exit_code == 2
  })
}

test "the groups are a whole number from 1 to 26" with scenarios {
  with_labs(() => {
    for count in ["0", "27", "-1", "2.5", "two", "99999999999999999999", ""] {
      outcome = run_command("pair.lab out --groups {count}")
      expect outcome.exit_code == 2 and outcome.stdout == "" and outcome.stderr.contains("--groups")
    }
  })
}

// Each case's key is in golden/, under its name. One with no sheets has no fair mystery.
table OwnersCase   | arguments: Str                                      | sheets: Int {
  one_each         | "three.lab out --groups 3"                          | 3
  named_first      | "three.lab out --minutes 5 --mystery marker --groups 2" | 2
  dealt_again      | "copied.lab out --groups 5"                         | 5
  named_twin       | "copied.lab out --mystery copy --groups 2"          | 0
  joined_bands     | "blend.lab out --groups 1"                          | 1
  most_groups      | "rainbow.lab out --groups 26"                       | 26
  whole_class      | "rainbow.lab out"                                   | 1
  capitals         | "capitals.lab out"                                  | 1
  close_reds       | "close_reds.lab out --groups 1"                     | 1
  parted_reds      | "parted_reds.lab out --groups 1"                    | 1
  parted_hues      | "faint.lab out --groups 3"                          | 3
  faint_band       | "faint.lab out --gray --groups 3"                   | 3
  gray_sheet       | "four.lab out --gray"                               | 1
  gray_class_set   | "four.lab out --groups 6 --gray"                    | 6
  back_in_color    | "four.lab out"                                      | 1
  gray_named       | "--gray two.lab out --minutes 5 --mystery fountain" | 1
  gray_named_first | "two.lab out --gray --mystery Fountain --groups 3"  | 3
  gray_twins       | "only_twins.lab out --gray"                         | 0
  passed_over_pale | "highlighter.lab out --gray --groups 2"             | 2
  passed_over_pair | "black-pens.txt out --minutes 1 --groups 5 --gray"  | 5
  passed_over_all  | "parted_by_alcohol.lab out --gray"                  | 0
}

fn expect_case(sample: OwnersCase) {
  outcome = run_command(sample.arguments)
  expect outcome.stdout == text_of("{sample.name}.txt") and saved_key() == outcome.stdout
  if sample.sheets == 0 {
    expect outcome.exit_code == 1 and outcome.stderr.contains("mystery")
  } else {
    expect outcome.exit_code == 0 and outcome.stderr == ""
  }

  expect saved_sheets().size == sample.sheets
  for sheet in saved_sheets() {
    expect is_all_gray(sheet) == sample.arguments.contains("--gray")
  }

  expect_no_wrong_key()
}

test "each of the owner's cases prints the key that she gave, and saves its sheets" with scenarios {
  sample = each(OwnersCase.all)
  with_labs(() => expect_case(sample))
}

test "in one folder, gray and colored runs each leave just their own sheets" with scenarios {
  samples: List<OwnersCase> = [
    :gray_sheet,
    :gray_class_set,
    :back_in_color,
    :gray_named,
    :gray_named_first,
    :gray_twins,
  ]
  with_labs(() => {
    for sample in samples { expect_case(sample) }
  })
}

test "a class set and a single worksheet replace each other" with scenarios {
  with_labs(() => {
    write_file("out/worksheet.svg", "old")
    expect run_command("rainbow.lab out --groups 26").exit_code == 0
    expect read_file("out/worksheet.svg") is none
    for letter in letters.chars {
      sheet = text_of("out/worksheet-{letter}.svg")
      expect blanks_on(sheet, 78.0).size == 6 and page_length(sheet) == 297.0
    }

    expect run_command("rainbow.lab out").exit_code == 0
    single = text_of("out/worksheet.svg")
    expect saved_groups() == "" and blanks_on(single, 78.0).size == 4
  })
}

test "with no fair mystery, groups get no worksheets and change nothing" with scenarios {
  command = each("twins.lab out", "trio.lab out --mystery first")
  with_labs(() => {
    expect run_command("pair.lab out --groups 3").exit_code == 0
    outcome = run_command("{command} --groups 2")
    expect saved_groups() == "" and read_file("out/worksheet.svg") is none
    expect outcome.exit_code == 1 and outcome == run_command(command)
  })
}

fn saved_sheets() -> List<Text> {
  names: List<Text> = [""] + letters.char_list().map(letter => "-{letter}")
  names.filter_map(name => read_file("out/worksheet{name}.svg"))
}

test "a mystery that's only fair in color is refused in gray, and she's told why" with scenarios {
  (command, message) = each(
    ("hue_pair.lab out", "no pen can be told from all the others in gray, so there's no mystery"),
    (
      "hue_trio.lab out --mystery red",
      "Red can't be told apart in gray, so it can't be the mystery",
    ),
  )
  reasons = """
    In gray, Red can't be told from Green, so it can't be a mystery.
    In gray, Green can't be told from Red, so it can't be a mystery.

    """
  with_labs(() => {
    colored = run_command(command)
    expect colored.exit_code == 0
    expect run_command("{command} --gray") == CommandResult {
      exit_code: 1,
      stdout: colored.stdout.cut_text("\nThe mystery is").0
        .replace("ink line.\n", "ink line.\n{reasons}"),
      stderr: "inkclimb: {message}\n",
    }

    expect saved_sheets().is_empty()
  })
}

test "groups share a mystery before any gets one that's only fair in color" with scenarios {
  with_labs(() => {
    expect run_command("hue_trio.lab out --gray --groups 3").exit_code == 0
    expect saved_sheets().map(sheet => solve(sheet)) == ["3, Black", "3, Black", "3, Black"]
    expect_no_wrong_key()
  })
}

test "with no fair mystery in color, gray changes nothing" with scenarios {
  command = each("twins.lab out", "trio.lab out --mystery first")
  with_labs(() => {
    expect run_command("{command} --gray") == run_command(command)
  })
}

test "--gray takes no value" with scenarios {
  value = each("=true", " yes")
  with_labs(() => {
    expect run_command("pair.lab out --gray{value}").exit_code == 2
  })
}

test "neighboring names in capitals don't print over each other" with scenarios {
  with_labs(() => {
    expect run_command("capitals.lab out").exit_code == 0
    [_, first, second] = strips_on(saved_sheets()[0]) else panic("there are two pens")
    expect first.name == "ORANGE MARKER" and second.name == "MAROON MARKER"
    expect second.name_left - first.name_right >= 1.0
  })
}
