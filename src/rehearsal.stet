// The whole experiment: every trial, the clearest one's strips, and the mystery.
import ./lab { Lab, Minutes }
import ./look { Look }
import ./puzzle { Puzzle }
import ./strip { Strip }
import ./trial { Trial }

pub data Rehearsal {
  lab: Lab,
  time_limit: Minutes,
  trials: List<Trial>,
  best: Trial,
  strips: List<Strip>,  // One for each pen, at the best trial's stop.
  looks: List<Look>,
  puzzle: Puzzle?,
}

// `wanted` is the pen that the teacher asked to have as the mystery, if she named one.
pub fn rehearse(lab: Lab, time_limit: Minutes, wanted: Size?) -> Rehearsal {
  claim result.trials.has(result.best) and result.best.stop <= time_limit * 60

  claim every other in result.trials { not trial.is_better(other, result.best) }

  // The puzzle is judged on the strips of the trial that she's told to run.
  claim if result.puzzle is some(made) { made.looks == result.looks }

  trials = trial.try_all(lab, time_limit)
  best = trial.clearest(trials)
  var strips = trial.start(lab, best.liquid)
  looks = trial.looks_at(edit strips, best.stop)
  mystery = wanted else puzzle.hardest_fair_pen(looks)
  made = if mystery is some(pen) { Puzzle.about(looks, pen) } else { none }
  Rehearsal { lab, time_limit, trials, best, strips, looks, puzzle: made }
}

pub fn Rehearsal.liquid_name(self) -> Str { @lab.liquids[@best.liquid].name }
