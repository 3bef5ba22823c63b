// The whole experiment: every trial, the clearest one's strips, and the mystery.
import ./lab { Lab, Minutes }
import ./look { Look }
import ./puzzle { Puzzle, is_fair }
import ./replay { are_looks_of, are_strips_of }
import ./strip { Seconds, Strip }
import ./trial { Trial }

pub type Rehearsal {
  pub readonly lab: Lab,
  pub readonly time_limit: Minutes,
  pub readonly trials: List<Trial>,
  pub readonly best: Trial,
  pub readonly strips: List<Strip>,  // One for each pen, at the best trial's stop.
  pub readonly looks: List<Look>,
  pub readonly puzzle: Puzzle?,
}
  claim trial.are_all_trials(@trials, @lab, @time_limit)
  claim every tried in @trials { trial.has_own_score(tried, @lab) }
  claim @trials.has(@best) and @best.stop <= @time_limit * 60
  claim every other in @trials { not trial.is_better(other, @best) }
  // The puzzle is judged on the strips of the trial that she's told to run.
  claim are_strips_of(@strips, @lab, @best.liquid, @best.stop)
  claim are_looks_of(@looks, @lab, @best.liquid, @best.stop)
  claim if @puzzle is some(made) { made.looks == @looks }
  // No other pen is filled with the mystery's ink.
  claim if @puzzle is some(made) {
    every other, pen in @lab.pens {
      if other != made.mystery { pen.recipe != @lab.pens[made.mystery].recipe }
    }
  }

// `wanted` is the pen that the teacher asked to have as the mystery, if she named one.
pub fn rehearse(lab: Lab, time_limit: Minutes, wanted: Size?) -> Rehearsal {
  claim result.lab == lab and result.time_limit == time_limit

  // She gets the pen that she named if it's fair, and never another in its place.
  claim if wanted is some(pen) {
    if result.puzzle is some(made) { made.mystery == pen } else { not is_fair(result.looks, pen) }
  }

  claim if wanted is none and result.puzzle is some(made) {
    puzzle.hardest_fair_pen(result.looks) == made.mystery
  }

  claim if wanted is none and result.puzzle is none {
    every pen in 0..lab.pens.size { not is_fair(result.looks, pen) }
  }

  // She's never left with no mystery when some other liquid or stop would have given her one.
  claim if wanted is none and result.puzzle is none {
    every liquid: Size {
      every stop: Seconds {
        if trial.is_allowed(lab, time_limit, liquid, stop) {
          every looks: List<Look> {
            if are_looks_of(looks, lab, liquid, stop) {
              every pen in 0..looks.size { not is_fair(looks, pen) }
            }
          }
        }
      }
    }
  }

  trials = trial.try_all(lab, time_limit)
  best = trial.clearest(trials)
  var strips = trial.start(lab, best.liquid)
  looks = trial.looks_at(edit strips, best.stop)
  mystery = wanted else puzzle.hardest_fair_pen(looks)
  made = if mystery is some(pen) { Puzzle.about(looks, pen) } else { none }
  proof trial.counts_fair_pens(best, lab, looks)
  prove every tried in trials {
    every others: List<Look> {
      if are_looks_of(others, lab, tried.liquid, tried.stop) {
        (tried.score.distinct_pens > 0) == any pen in 0..others.size { is_fair(others, pen) }
      }
    }
  } by {
    trial.counts_fair_pens(tried, lab, others)
  }

  prove every a in 0..looks.size {
    every b in 0..looks.size {
      if lab.pens[a].recipe == lab.pens[b].recipe { looks[a] == looks[b] }
    }
  } by {
    replay.same_ink_looks_the_same(looks, lab, best.liquid, best.stop, a, b)
  }

  Rehearsal { lab, time_limit, trials, best, strips, looks, puzzle: made }
}

pub fn Rehearsal.liquid_name(self) -> Str { @lab.liquids[@best.liquid].name }
