// Which pens may be a mystery, at the bench and as their strips are printed.
import ./compare { difference, points_needed }
import ./look { Look, Palette }

// What a pen is most easily mistaken for. `pen` is none if its ink is too pale to see.
pub data Rival { pen: Size?, points: Int }

pub spec fn is_fair(looks: [Look], pen: Int) -> Bool {
  0 <= pen < looks.size
    and difference(looks[pen], Look.blank()) >= points_needed
    and every other in 0..looks.size {
      if other != pen { difference(looks[pen], looks[other]) >= points_needed }
    }
}

// Is the pen fair at the bench, and still fair once the strips are printed?
pub spec fn is_fair_in(looks: [Look], palette: Palette, pen: Int) -> Bool {
  is_fair(looks, pen) and is_fair(as_printed(looks, palette), pen)
}

pub spec fn as_printed(looks: [Look], palette: Palette) -> [Look] {
  if palette is :color { looks } else { looks.map(look => look.printed_in(palette)) }
}

pub fn closest_rival(looks: [Look], pen: Size) -> Rival {
  require pen < looks.size, looks.size >= 2
  claim result.is_told_apart() == is_fair(looks, pen)

  // A pen that shows on the paper is matched with the other pen that differs from it least.
  claim if difference(looks[pen], Look.blank()) >= points_needed {
    result.pen is some(rival)
      and rival != pen
      and rival < looks.size
      and result.points == difference(looks[pen], looks[rival])
      and every other in 0..looks.size {
        if other != pen { result.points <= difference(looks[pen], looks[other]) }
      }
  } else {
    result.pen is none and result.points == difference(looks[pen], Look.blank())
  }

  blank = Rival { pen: none, points: difference(looks[pen], Look.blank()) }
  if not blank.is_told_apart() { return blank }

  first = if pen == 0 { 1 } else { 0 }
  var closest = Rival { pen: first, points: difference(looks[pen], looks[first]) }
  for other in first + 1..looks.size {
    invariant closest.is_told_apart() == every earlier in 0..other {
      if earlier != pen { difference(looks[pen], looks[earlier]) >= points_needed }
    }

    if other == pen { continue }

    points = difference(looks[pen], looks[other])
    if points < closest.points { closest = Rival { pen: other, points } }
  }

  closest
}

pub fn Rival.is_told_apart(self) -> Bool { @points >= points_needed }
