import ./lab { Dye, Parts }
import ./trace { height_of }

const three_speeds = """
  liquid Water: 10 minutes
  liquid Oil: 200 minutes
  dye Runner: red, 0% in water, 0% in oil
  dye Walker: blue, 60% in water, 60% in oil
  dye Sitter: black, 100% in water, 30% in oil
  pen All: 1 part runner, 1 part walker, 1 part sitter
  pen Walker: 1 part walker
  """

fn strip_after(pen: Size, liquid: Size, seconds: Seconds) -> Strip {
  var strip = Strip(lab.parse(three_speeds), pen, liquid)
  strip.run_until(seconds)
  strip
}

test "the edge climbs less in each quarter of the time, and ends at the top" {
  expect [0, 150, 300, 450, 600, 601].map(seconds => edge_at(10, seconds))
    == [22, 111, 156, 190, 220, 220]
}

test "the edge never falls" (minutes: Minutes, a: Seconds, b: Seconds) {
  expect edge_at(minutes, min(a, b)) <= edge_at(minutes, max(a, b))
}

test "each dye gets its share of the line, to within one unit" (first: Parts, others: List<Parts>) {
  parts = [first] + others
  dye = Dye { name: "Red", color: colors.rgb(255, 0, 0), clings: [] }
  shares = share_out(parts.map(count => Ingredient { dye, parts: count }))
  whole = parts.sum(count => Int(count))
  for at, share in shares { expect (share * whole - 1_000_000 * parts[at]).abs() < whole }
}

test "in every second, all the dye is on wet paper" {
  var strip = strip_after(0, 0, 0)
  for second in 0..=600 {
    strip.run_until(second)
    expect strip.edge == edge_at(10, second)

    var counts = List<Int>()
    for dye in strip.dyes {
      var count = 0
      for cell in 0..strip.edge { count += dye.trace.units_in(cell) }
      counts.push(count)
    }

    expect counts == [333_333, 333_333, 333_334]
  }
}

test "a mixture separates by how its dyes cling in that liquid" {
  heights = strip_after(0, 0, 600).dyes.map(dye => height_of(dye.trace).round())
  expect heights == [98.0, 40.0, 0.0]
}

test "a slow liquid leaves a blurrier band at the same height" {
  fast = strip_after(1, 0, 600).dyes[0].trace
  slow = strip_after(1, 1, 12_000).dyes[0].trace
  middle = ink_line + 40 * cells_per_mm
  expect (height_of(slow) - 40.0).abs() < 1.0
  expect slow.units_in(middle) < fast.units_in(middle) * 3 / 4
}
