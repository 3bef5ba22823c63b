// The whole experiment: every trial, the clearest one's strips, and the mysteries.
import ./fairness { Verdict, as_printed, is_fair, is_fair_in }
import ./group { Group, GroupCount }
import ./lab { Lab, Minutes }
import ./look { Look, Palette }
import ./puzzle { Puzzle }
import ./replay { are_looks_of, are_strips_of }
import ./stopwatch { Seconds }
import ./strip { Strip }
import ./trial { Trial }

pub type Rehearsal {
  pub readonly lab: Lab,
  pub readonly time_limit: Minutes,
  pub readonly trials: List<Trial>,
  pub readonly best: Trial,
  pub readonly strips: List<Strip>,  // One for each pen, at the best trial's stop.
  pub readonly looks: List<Look>,    // These are in color, as at the bench.
  pub readonly palette: Palette,
  pub readonly verdicts: List<Verdict>,  // One for each pen.
  pub readonly groups: GroupCount?,      // This is none if the whole class has one worksheet.
  pub readonly puzzles: List<Puzzle>,    // One for each worksheet.
}
  claim trial.are_all_trials(@trials, @lab, @time_limit)
  claim every tried in @trials { trial.has_own_score(tried, @lab) }
  claim @trials.has(@best) and @best.stop <= @time_limit * 60
  claim every other in @trials { not trial.is_better(other, @best) }
  // The puzzles are judged on the strips of the trial that she's told to run.
  claim are_strips_of(@strips, @lab, @best.liquid, @best.stop)
  claim are_looks_of(@looks, @lab, @best.liquid, @best.stop)
  claim every made in @puzzles {
    made.palette == @palette and made.looks == as_printed(@looks, @palette)
  }
  // The verdicts that the key and the messages give are true, and agree with the dealing.
  claim fairness.are_verdicts_on(@verdicts, @looks, @palette)
  claim every made in @puzzles { @verdicts[made.mystery].fairness is :fair }
  // Every mystery is fair at the bench, in color, however its worksheet is printed.
  claim every made in @puzzles { is_fair(@looks, made.mystery) }
  // No other pen is filled with a mystery's ink.
  claim every made in @puzzles {
    every other, pen in @lab.pens {
      if other != made.mystery { pen.recipe != @lab.pens[made.mystery].recipe }
    }
  }
  // Every group gets a mystery if any does, and none share one while a fair pen goes unused.
  claim @puzzles.size == 0 or @puzzles.size == (@groups else 1)
  claim puzzle.are_owned_in_order(@puzzles, @groups)
  claim puzzle.shares_only_when_all_are_used(@puzzles, @looks, @palette)

// `wanted` is the pen that the teacher asked to have as the first mystery, if she named one.
pub fn rehearse(
  lab: Lab,
  time_limit: Minutes,
  wanted: Size?,
  groups: GroupCount?,
  palette: Palette,
) -> Rehearsal {
  claim result.lab == lab and result.time_limit == time_limit and result.groups == groups
  claim result.palette == palette

  // Only the lab and her time decide the trial, even in a tie.
  claim result.best == trial.clearest(trial.try_all(lab, time_limit))

  // She gets the pen that she named if it's fair, and never another in its place.
  claim if wanted is some(pen) {
    if result.puzzles.size > 0 {
      result.puzzles[0].mystery == pen
    } else {
      not is_fair_in(result.looks, palette, pen)
    }
  }

  claim puzzle.deals_hardest_first(result.puzzles, result.looks, palette, wanted)

  claim if wanted is none and result.puzzles.is_empty() {
    every pen in 0..lab.pens.size { not is_fair_in(result.looks, palette, pen) }
  }

  // She's never left with no mystery when some other liquid or stop would have given her one,
  // unless it was lost by printing in gray, which mustn't change the trial.
  claim if wanted is none
      and result.puzzles.is_empty()
      and (palette is :color or result.best.score.distinct_pens == 0) {
    every liquid: Size {
      every stop: Seconds {
        if trial.is_allowed(lab, time_limit, liquid, stop) {
          every looks: List<Look> {
            if are_looks_of(looks, lab, liquid, stop) {
              every pen in 0..looks.size { not is_fair(looks, pen) }
            }
          }
        }
      }
    }
  }

  trials = trial.try_all(lab, time_limit)
  best = trial.clearest(trials)
  var strips = trial.start(lab, best.liquid)
  looks = trial.looks_at(edit strips, best.stop)
  judged = fairness.judge(looks, palette)
  verdicts = judged.verdicts
  puzzles = puzzle.deal(judged, wanted, groups)

  // This is for the last claim. A trial with a fair pen scores for it, so if the best has none, no
  // other has one.
  prove every tried in trials {
    every others: List<Look> {
      if are_looks_of(others, lab, tried.liquid, tried.stop) {
        (tried.score.distinct_pens > 0) == any pen in 0..others.size { is_fair(others, pen) }
      }
    }
  } by {
    trial.counts_fair_pens(tried, lab, others)
  }

  // This is why no other pen has a mystery's ink: it would look the same, and neither would be
  // fair.
  prove every a in 0..looks.size {
    every b in 0..looks.size {
      if lab.pens[a].recipe == lab.pens[b].recipe { looks[a] == looks[b] }
    }
  } by {
    replay.same_ink_looks_the_same(looks, lab, best.liquid, best.stop, a, b)
  }

  Rehearsal { lab, time_limit, trials, best, strips, looks, palette, verdicts, groups, puzzles }
}

pub fn Rehearsal.liquid_name(self) -> Str { @lab.liquids[@best.liquid].name }

// Returns the pens that were dealt to groups, in that order, each with the groups that share it.
pub fn Rehearsal.groups_by_mystery(self) -> Map<Size, List<Group>> {
  var sharing = Map<Size, List<Group>>()
  for made in @puzzles {
    if made.owner is some(owner) { sharing.get_or_insert(made.mystery, []).push(owner) }
  }

  sharing
}
