// Tries every liquid and stopping time, and picks the clearest.
import ./compare { difference, points_needed }
import ./fairness { is_fair }
import ./lab { Lab, Minutes }
import ./look { Look }
import ./replay { are_looks_of, are_strips_of }
import ./stopwatch { Seconds }
import ./strip { Strip }

const seconds_between_stops = 30

// How well one trial tells the pens apart.
pub data Score {
  distinct_pens: Int,   // Pens that can be told from every other, and from blank paper.
  distinct_pairs: Int,  // Pairs of pens that can be told apart.
  weakest_points: Int,  // The smallest difference among those pairs, or 0 if there are none.
  total_points: Int,    // The sum of the differences of all the pairs.
}

// `liquid` is a position in the lab.
pub data Trial { liquid: Size, stop: Seconds, score: Score }

// Returns a strip for each of the lab's pens, all just stood in the same liquid.
pub fn start(lab: Lab, liquid: Size) -> List<Strip> {
  claim are_strips_of(result, lab, liquid, 0)

  List.filled_by(lab.pens.size, pen => Strip(lab, pen, liquid))
}

// Runs the strips on until `stop`, and returns how they look then.
pub fn looks_at(edit strips: [Strip], stop: Seconds) -> List<Look> {
  claim every lab: Lab {
    every liquid: Size {
      if any earlier: Seconds { are_strips_of(old strips, lab, liquid, earlier) } {
        are_strips_of(strips, lab, liquid, stop) and are_looks_of(result, lab, liquid, stop)
      }
    }
  }

  for edit strip in strips { strip.run_until(stop) }
  strips.map(strip => Look.of(strip))
}

// A trial may stop at any half minute, until its liquid reaches the top or the time is up.
pub spec fn is_allowed(lab: Lab, time_limit: Minutes, liquid: Int, stop: Int) -> Bool {
  0 <= liquid < lab.liquids.size
    and stop > 0
    and stop % 30 == 0
    and stop <= time_limit * 60
    and stop <= lab.liquids[liquid].minutes * 60
}

// Is every trial that's allowed in the list, and no other?
pub spec fn are_all_trials(trials: [Trial], lab: Lab, time_limit: Minutes) -> Bool {
  (every trial in trials { is_allowed(lab, time_limit, trial.liquid, trial.stop) })
    and every liquid: Size {
      every stop: Seconds {
        if is_allowed(lab, time_limit, liquid, stop) { was_tried(trials, liquid, stop) }
      }
    }
}

// Is the score that of the strips in this trial's own liquid, at its own stop?
pub spec fn has_own_score(trial: Trial, lab: Lab) -> Bool {
  any looks: List<Look> {
    are_looks_of(looks, lab, trial.liquid, trial.stop) and is_score_of(trial.score, looks)
  }
}

spec fn was_tried(trials: [Trial], liquid: Int, stop: Int) -> Bool {
  any trial in trials { trial.liquid == liquid and trial.stop == stop }
}

// Tries each liquid at every half minute, until it reaches the top or the time is up.
pub fn try_all(lab: Lab, time_limit: Minutes) -> List<Trial> {
  claim are_all_trials(result, lab, time_limit)
  claim every trial in result { has_own_score(trial, lab) }

  var trials = List<Trial>()
  for liquid, listed in lab.liquids {
    invariant every earlier in 0..liquid {
      every stop: Seconds {
        if is_allowed(lab, time_limit, earlier, stop) { was_tried(trials, earlier, stop) }
      }
    }

    var strips = start(lab, liquid)
    last_stop = min(time_limit, listed.minutes) * 60
    for stop in seconds_between_stops..=last_stop by seconds_between_stops {
      // The prover can find this one, but only by a long search.
      invariant every trial in trials { has_own_score(trial, lab) }
      invariant are_strips_of(strips, lab, liquid, stop - seconds_between_stops)

      looks = looks_at(edit strips, stop)
      trials.push(Trial { liquid, stop, score: score_of(looks) })
    }
  }

  trials
}

// Lists the difference of each pair of strips, once.
spec fn pair_points(looks: [Look], pens: Int) -> [Int] {
  if not 0 < pens <= looks.size { return [] }
  pair_points(looks, pens - 1) + looks[..pens - 1].map(other => difference(looks[pens - 1], other))
}

// The pens that count are those that would be a fair mystery in color.
pub spec fn is_score_of(score: Score, looks: [Look]) -> Bool {
  points = pair_points(looks, looks.size)
  told_apart = points.filter(pair => pair >= points_needed)
  score.distinct_pens == range_list(0, looks.size).count(pen => is_fair(looks, pen))
    and score.distinct_pairs == told_apart.size
    and is_least(score.weakest_points, told_apart)
    and score.total_points == points.sum()
}

spec fn is_least(least: Int, points: [Int]) -> Bool {
  if points.size == 0 { return least == 0 }
  (any pair in points { pair == least }) and every pair in points { least <= pair }
}

// Having a fair pen is the same as scoring for one.
pub proof fn counts_fair_pens(trial: Trial, lab: Lab, looks: [Look]) {
  require has_own_score(trial, lab), are_looks_of(looks, lab, trial.liquid, trial.stop)
  claim (trial.score.distinct_pens > 0) == any pen in 0..looks.size { is_fair(looks, pen) }

  // A trial's strips can look only one way, so these are the ones that it was scored on.
  prove every other: List<Look> {
    if are_looks_of(other, lab, trial.liquid, trial.stop) { other == looks }
  }

  prove is_score_of(trial.score, looks)
}

// Can this pen be told from blank paper, and from its partner in each pair that `score_of` compares
// before it gets to `first` and `second`?
spec fn is_distinct_so_far(looks: [Look], pen: Int, first: Int, second: Int) -> Bool {
  0 <= pen < looks.size
    and difference(looks[pen], Look.blank()) >= points_needed
    and every other in 0..looks.size {
      (high, low) = (max(pen, other), min(pen, other))
      if other != pen and (high < first or (high == first and low < second)) {
        difference(looks[pen], looks[other]) >= points_needed
      }
    }
}

fn score_of(looks: [Look]) -> Score {
  claim is_score_of(result, looks)

  blank = Look.blank()
  var is_distinct = looks.map(look => difference(look, blank) >= points_needed)
  var told_apart = List<Int>(), total_points = 0
  for first in 0..looks.size {
    invariant total_points == pair_points(looks, first).sum()
    invariant told_apart == pair_points(looks, first).filter(pair => pair >= points_needed)
    invariant is_distinct.size == looks.size
    invariant every pen in 0..looks.size {
      is_distinct[pen] == is_distinct_so_far(looks, pen, first, 0)
    }

    spec row = looks.map(other => difference(looks[first], other))
    for second in 0..first {
      invariant total_points == pair_points(looks, first).sum() + row[..second].sum()
      invariant told_apart
        == (pair_points(looks, first) + row[..second]).filter(pair => pair >= points_needed)
      invariant is_distinct.size == looks.size
      invariant every pen in 0..looks.size {
        is_distinct[pen] == is_distinct_so_far(looks, pen, first, second)
      }

      proof compare.is_symmetric(looks[first], looks[second])
      points = difference(looks[first], looks[second])
      total_points += points
      if points >= points_needed {
        told_apart.push(points)
      } else {
        is_distinct[first] = false
        is_distinct[second] = false
      }
    }
  }

  // Saying this keeps the proof quick.
  prove every pen in 0..looks.size { is_distinct[pen] == is_fair(looks, pen) }
  Score {
    distinct_pens: is_distinct.count(flag => flag),
    distinct_pairs: told_apart.size,
    weakest_points: told_apart.min() else 0,
    total_points,
  }
}

// Returns the clearest trial. Of two that tie, it's the shorter, and then the one that's first.
pub fn clearest(trials: [Trial]) -> Trial {
  require trials.size > 0
  claim trials.has(result)
  claim every other in trials { not is_better(other, result) }

  var best = trials[0]
  for trial in trials {
    if trial.rank() > best.rank() { best = trial }
  }

  best
}

fn Trial.rank(self) -> (Int, Int, Int, Int, Int) {
  score = @score
  (score.distinct_pens, score.distinct_pairs, score.weakest_points, score.total_points, -@stop)
}

pub spec fn is_better(a: Trial, b: Trial) -> Bool {
  (x, y) = (a.score, b.score)
  if x.distinct_pens != y.distinct_pens { return x.distinct_pens > y.distinct_pens }
  if x.distinct_pairs != y.distinct_pairs { return x.distinct_pairs > y.distinct_pairs }
  if x.weakest_points != y.weakest_points { return x.weakest_points > y.weakest_points }
  if x.total_points != y.total_points { return x.total_points > y.total_points }
  a.stop < b.stop
}
