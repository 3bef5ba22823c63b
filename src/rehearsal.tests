import ./helpers { rehearsal_of }
import ./trace

// There are few choices, so that twins, ties and invisible inks come up often.
table Hue | text: Str {
  red     | "red"
  blue    | "blue"
  white   | "white"
}

table Hold  | percent: Int {
  loose     | 0
  half      | 50
  near_half | 51
  fast      | 100
}

data SampleDye { hue: Hue, in_water: Hold, in_oil: Hold }
data SamplePen { main: SampleDye, extra: SampleDye?, parts: lab.Parts }

fn sample_lab(pens: [SamplePen]) -> Lab {
  var text = "liquid Water: 1 minute\nliquid Oil: 3 minutes\n"
  for at, pen in pens {
    text.add("pen {at}: {pen.parts} parts main {at}")
    if pen.extra is some(dye) {
      text.add(", 1 part extra {at}\n{dye_line("extra {at}", dye)}")
    }

    text.add("\n{dye_line("main {at}", pen.main)}\n")
  }

  lab.parse(text)
}

fn dye_line(name: Str, dye: SampleDye) -> Text {
  "dye {name}: {dye.hue.text}, {dye.in_water.percent}% in water, {dye.in_oil.percent}% in oil"
}

test "there's a mystery whenever any trial allows one, and it has no twin" (pens: [SamplePen; 3]) {
  rehearsal = rehearsal_of(sample_lab(pens), 2)

  // This runs each trial afresh, and asks the puzzle's own rule, not the trial's score.
  var most_fair = 0
  for (liquid, stop) in [(0, 30), (0, 60), (1, 30), (1, 60), (1, 90), (1, 120)] {
    var strips = trial.start(rehearsal.lab, liquid)
    looks = trial.looks_at(edit strips, stop)
    judged = fairness.judge(looks, :color)
    most_fair = max(most_fair, [0, 1, 2].count(pen => puzzle.deal(judged, pen, none).size == 1))
    if (liquid, stop) == (rehearsal.best.liquid, rehearsal.best.stop) {
      expect looks == rehearsal.looks
    }
  }

  expect rehearsal.best.score.distinct_pens == most_fair
  expect (rehearsal.puzzles.size == 1) == (most_fair > 0)
  for made in rehearsal.puzzles { expect pens.count(pen => pen == pens[made.mystery]) == 1 }
}

type FewParts = Int where 1 <= it <= 1000

// The proof that the mystery has no twin only covers recipes that are written alike.
test "the same mixture in another order or amount is never the mystery" (
  shares: [(SampleDye, FewParts); 3],
  times: FewParts,
) {
  var text = "liquid Water: 1 minute\nliquid Oil: 3 minutes\n"
  var written = List<Text>(), scaled = List<Text>()
  for at, (dye, parts) in shares {
    text.add("{dye_line("{at}", dye)}\n")
    written.push("{parts} parts {at}")
    scaled.push("{parts * times} parts {at}")
  }

  text.add("pen First: {written.join(", ")}\npen Second: {scaled.reversed().join(", ")}\n")
  expect rehearsal_of(lab.parse(text), 3).puzzles.is_empty()
}

test "two waterproof inks that both leave a black line aren't a mystery" {
  listed = lab.parse("""
    liquid Water: 1 minute
    dye Soot: #383838, 100% in water
    dye Lemon: #fade28, 100% in water
    dye Green: #20a868, 100% in water
    pen Marker: 1 part soot
    pen Biro: 11 parts lemon, 1 part green
    """)
  rehearsal = rehearsal_of(listed, 1)
  lines = rehearsal.looks.map(look => look.cells[trace.ink_line])
  expect lines.map(color => (color.red, color.green, color.blue)) == [(0, 0, 0), (26, 26, 0)]
  expect rehearsal.puzzles.is_empty()
}
