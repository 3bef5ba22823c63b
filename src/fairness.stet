// Which pens may be a mystery, at the bench and as their strips are printed. The dealing, the key
// and the messages all go by the verdicts that are reached here.
import ./compare { difference, points_needed }
import ./look { Look, Palette }

// What a pen is most easily mistaken for. `pen` is none if its ink is too pale to see.
pub data Rival { pen: Size?, points: Int }

// A pen that's only fair in color has a rival that it can't be told from in gray.
pub type Fairness = fair | only_in_color(Rival) | unfair

// `rival` is the pen's closest at the bench, in color.
pub data Verdict { rival: Rival, fairness: Fairness }

// Each list has an entry for each pen.
pub type Judgment {
  pub readonly palette: Palette,
  pub readonly looks: List<Look>,
  pub readonly printed: List<Look>,
  pub readonly verdicts: List<Verdict>,
}
  claim @looks.size >= 2
  claim @printed == as_printed(@looks, @palette)
  claim are_verdicts_on(@verdicts, @looks, @palette)
  claim every pen, verdict in @verdicts { verdict.rival == closest_rival(@looks, pen) }

pub spec fn is_fair(looks: [Look], pen: Int) -> Bool {
  0 <= pen < looks.size
    and difference(looks[pen], Look.blank()) >= points_needed
    and every other in 0..looks.size {
      if other != pen { difference(looks[pen], looks[other]) >= points_needed }
    }
}

// Is the pen fair at the bench, and still fair once the strips are printed?
pub spec fn is_fair_in(looks: [Look], palette: Palette, pen: Int) -> Bool {
  is_fair(looks, pen) and is_fair(as_printed(looks, palette), pen)
}

pub spec fn as_printed(looks: [Look], palette: Palette) -> [Look] {
  if palette is :color { looks } else { looks.map(look => look.printed_in(palette)) }
}

pub spec fn are_verdicts_on(verdicts: [Verdict], looks: [Look], palette: Palette) -> Bool {
  verdicts.size == looks.size and every pen, verdict in verdicts {
    match verdict.fairness {
      :fair => is_fair_in(looks, palette, pen)
      :only_in_color(_) => is_fair(looks, pen) and not is_fair_in(looks, palette, pen)
      :unfair => not is_fair(looks, pen)
    }
  }
}

// `looks` are the strips at the bench, and `palette` is what they'll be printed in.
pub fn judge(looks: [Look], palette: Palette) -> Judgment {
  require looks.size >= 2
  claim result.looks == looks and result.palette == palette

  printed = looks.map(look => look.printed_in(palette))
  verdicts = List.filled_by(looks.size, pen => verdict_on(looks, printed, palette, pen))
  Judgment { palette, looks, printed, verdicts }
}

fn verdict_on(looks: [Look], printed: [Look], palette: Palette, pen: Size) -> Verdict {
  rival = closest_rival(looks, pen)
  if not rival.is_told_apart() { return Verdict { rival, fairness: :unfair } }

  on_sheet = if palette is :color { rival } else { closest_rival(printed, pen) }
  Verdict {
    rival,
    fairness: if on_sheet.is_told_apart() { :fair } else { :only_in_color(on_sheet) },
  }
}

pub fn closest_rival(looks: [Look], pen: Size) -> Rival {
  require pen < looks.size, looks.size >= 2
  claim result.is_told_apart() == is_fair(looks, pen)

  // A pen that shows on the paper is matched with the other pen that differs from it least.
  claim if difference(looks[pen], Look.blank()) >= points_needed {
    result.pen is some(rival)
      and rival != pen
      and rival < looks.size
      and result.points == difference(looks[pen], looks[rival])
      and every other in 0..looks.size {
        if other != pen { result.points <= difference(looks[pen], looks[other]) }
      }
  } else {
    result.pen is none and result.points == difference(looks[pen], Look.blank())
  }

  blank = Rival { pen: none, points: difference(looks[pen], Look.blank()) }
  if not blank.is_told_apart() { return blank }

  first = if pen == 0 { 1 } else { 0 }
  var closest = Rival { pen: first, points: difference(looks[pen], looks[first]) }
  for other in first + 1..looks.size {
    invariant closest.is_told_apart() == every earlier in 0..other {
      if earlier != pen { difference(looks[pen], looks[earlier]) >= points_needed }
    }

    if other == pen { continue }

    points = difference(looks[pen], looks[other])
    if points < closest.points { closest = Rival { pen: other, points } }
  }

  closest
}

pub fn Rival.is_told_apart(self) -> Bool { @points >= points_needed }
