import ./helpers { lab_of, look_of }

// Water carries both dyes together. Syrup parts them the most, but only in a long lesson.
const best_in_syrup = """
  liquid Water: 2 minutes
  liquid Brine: 8 minutes
  liquid Syrup: 40 minutes
  dye Red: #e03030, 10% in water, 40% in brine, 40% in syrup
  dye Ruby: #e03030, 10% in water, 50% in brine, 60% in syrup
  pen First: 1 part red
  pen Second: 1 part ruby
  """

fn pick(text: Str, time_limit: Minutes) -> (Size, Seconds) {
  best = clearest(try_all(lab.parse(text), time_limit))
  (best.liquid, best.stop)
}

test "each liquid is tried every half minute, until it tops out or the time is up" {
  tried = try_all(lab.parse(best_in_syrup), 3).map(trial => (trial.liquid, trial.stop))
  expect tried[..4] == [(0, 30), (0, 60), (0, 90), (0, 120)]
  expect tried[4..10] == [(1, 30), (1, 60), (1, 90), (1, 120), (1, 150), (1, 180)]
  expect tried[10..] == [(2, 30), (2, 60), (2, 90), (2, 120), (2, 150), (2, 180)]
}

test "the best liquid depends on how long the class can wait" {
  expect pick(best_in_syrup, 5) == (1, 300)
  expect pick(best_in_syrup, 40).0 == 2
}

test "of two liquids that part the dyes equally, the slow one blurs them and loses" {
  trials = try_all(lab.parse(best_in_syrup.replace("60% in syrup", "50% in syrup")), 40)
  (brine, syrup) = (clearest(trials), clearest(trials.filter(trial => trial.liquid == 2)))
  expect brine.liquid == 1
  expect syrup.score.weakest_points < brine.score.weakest_points
}

test "a pale band is stopped before it washes out" {
  trials = try_all(lab_of(["1 part cyan", "20 parts cyan, 1 part magenta"]), 10)
  best = clearest(trials)
  expect best.stop < 300
  expect best.score.total_points > trials[19].score.total_points
}

test "a tie goes to the shorter trial, and then to the first liquid" {
  permanent = """
    liquid Water: 5 minutes
    liquid Brine: 5 minutes
    dye Red: red, 100% in water, 100% in brine
    dye Blue: blue, 100% in water, 100% in brine
    pen First: 1 part red
    pen Second: 1 part blue
    """
  expect pick(permanent, 5) == (0, 30)
}

test "twins and an invisible ink aren't distinct, and don't hide how the rest compare" {
  (magenta, green, filler) = (look_of("1 part magenta"), look_of("1 part green"), Look.blank())
  points = [difference(magenta, green), difference(magenta, filler), difference(green, filler)]
  expect score_of([magenta, green, magenta, filler]) == Score {
    distinct_pens: 1,
    distinct_pairs: 5,
    weakest_points: points.min() else 0,
    total_points: 2 * points[0] + 2 * points[1] + points[2],
  }
}
