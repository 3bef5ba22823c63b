import ./helpers { Portion, mixed_lab, rehearsal_of }
import ./trace

// There are few choices, so that twins, ties and invisible inks come up often.
type SampleColor = red | blue | white

table Hold  | percent: Int {
  loose     | 0
  half      | 50
  near_half | 51
  fast      | 100
}

data SampleDye { color: SampleColor, in_water: Hold, in_oil: Hold }
data SamplePen { main: SampleDye, extra: SampleDye?, parts: lab.Parts }

fn SampleDye.portion(self, name: Str, parts: Int) -> Portion {
  Portion { name, color: @color.name, clings: [@in_water.percent, @in_oil.percent], parts }
}

// How many minutes each liquid takes to climb.
const water_and_oil = [1, 3]

fn sample_lab(pens: [SamplePen]) -> Lab {
  var mixtures = List<List<Portion>>()
  for at, pen in pens {
    mixtures.push([pen.main.portion("main {at}", pen.parts)])
    if pen.extra is some(dye) { mixtures[at].push(dye.portion("extra {at}", 1)) }
  }

  mixed_lab(mixtures, water_and_oil)
}

test "there's a mystery whenever any trial allows one, and it has no twin" (pens: [SamplePen; 3]) {
  rehearsal = rehearsal_of(sample_lab(pens), 2)

  // This runs each trial afresh, and asks the puzzle's own rule, not the trial's score.
  var most_fair = 0
  for (liquid, stop) in [(0, 30), (0, 60), (1, 30), (1, 60), (1, 90), (1, 120)] {
    var strips = trial.start(rehearsal.lab, liquid)
    looks = trial.looks_at(edit strips, stop)
    judged = fairness.judge(looks, :color)
    most_fair = max(most_fair, [0, 1, 2].count(pen => puzzle.deal(judged, pen, none).size == 1))
    if (liquid, stop) == (rehearsal.best.liquid, rehearsal.best.stop) {
      expect looks == rehearsal.looks
    }
  }

  expect rehearsal.best.score.distinct_pens == most_fair
  expect (rehearsal.puzzles.size == 1) == (most_fair > 0)
  for made in rehearsal.puzzles { expect pens.count(pen => pen == pens[made.mystery]) == 1 }
}

type Factor = Int where 1 <= it <= 1000

// The proof that the mystery has no twin only covers recipes that are written alike.
test "the same mixture in another order or amount is never the mystery" (
  shares: [(SampleDye, Factor); 3],
  times: Factor,
) {
  written = List.filled_by(3, at => shares[at].0.portion("{at}", shares[at].1))
  scaled = written.map(dye => Portion { ..dye, parts: dye.parts * times })
  expect rehearsal_of(mixed_lab([written, scaled.reversed()], water_and_oil), 3).puzzles.is_empty()
}

test "two waterproof inks that both leave a black line aren't a mystery" {
  listed = lab.parse("""
    liquid Water: 1 minute
    dye Soot: #383838, 100% in water
    dye Lemon: #fade28, 100% in water
    dye Green: #20a868, 100% in water
    pen Marker: 1 part soot
    pen Biro: 11 parts lemon, 1 part green
    """)
  rehearsal = rehearsal_of(listed, 1)
  lines = rehearsal.looks.map(look => look.cells[trace.ink_line])
  expect lines.map(color => (color.red, color.green, color.blue)) == [(0, 0, 0), (26, 26, 0)]
  expect rehearsal.puzzles.is_empty()
}
