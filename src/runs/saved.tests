// Reads what a run has left in the folder out/ of the simulated machine.
import server/scenarios { read_file }
import ../readers { strips_on, words_on }

pub const letters = "ABCDEFGHIJKLMNOPQRSTUVWXYZ"

pub fn text_of(path: Str) -> Text { read_file(path) else panic("there's no file {path}") }

pub fn saved_key() -> Text { text_of("out/answer-key.txt") }

pub fn saved_sheets() -> List<Text> {
  names: List<Text> = [""] + letters.char_list().map(letter => "-{letter}")
  names.filter_map(name => read_file("out/worksheet{name}.svg"))
}

pub fn saved_groups() -> Text {
  letters.char_list()
    .filter(letter => read_file("out/worksheet-{letter}.svg") is not none)
    .map(letter => "{letter}")
    .join("")
}

// Returns the pen that a student would match with a worksheet's mystery, as in "2, Black".
pub fn solve(sheet: Str) -> Text {
  strips = strips_on(sheet)
  answers = strips[1..].filter(strip => strip.ink == strips[0].ink)
  expect answers.size == 1
  "{answers[0].mark}, {answers[0].name}"
}

// Checks that each worksheet in the folder has the mystery that the key there gives for it.
pub fn expect_no_wrong_key() {
  if read_file("out/worksheet.svg") is some(sheet) {
    expect saved_key().ends_with("The mystery is pen {solve(sheet)}.\n")
  }

  for letter in letters.chars {
    sheet = read_file("out/worksheet-{letter}.svg") else continue
    sections = saved_key()
      .split_text("\n\n")
      .filter(part => part.starts_with("Group") and part.lines()[0].contains(" {letter}"))
    expect sections.size == 1 and sections[0].trim().ends_with("\n4. Pen {solve(sheet)}")
    expect words_on(sheet).contains(" Group {letter} ")
  }
}
