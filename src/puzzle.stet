// Which pen may be the mystery.
import ./compare { difference, looks_alike, points_needed }
import ./look { Look }

// What a pen is most easily mistaken for. `pen` is none if its ink is too pale to see.
pub data Rival { pen: Size?, points: Int }

// A strip for each pen, one of which is the mystery. A worksheet can only be made from one of
// these.
pub type Puzzle { pub readonly looks: List<Look>, pub readonly mystery: Size }
  claim @mystery < @looks.size
  // The mystery pen can be told from every other pen, and from blank paper.
  claim is_fair(@looks, @mystery)
  // No other pen matches the mystery strip all the way up, so there's only one right answer.
  claim every other in 0..@looks.size {
    if other != @mystery { not looks_alike(@looks[@mystery], @looks[other]) }
  }

pub spec fn is_fair(looks: [Look], pen: Int) -> Bool {
  0 <= pen < looks.size
    and difference(looks[pen], Look.blank()) >= points_needed
    and every other in 0..looks.size {
      if other != pen { difference(looks[pen], looks[other]) >= points_needed }
    }
}

pub fn closest_rival(looks: [Look], pen: Size) -> Rival {
  require pen < looks.size, looks.size >= 2
  claim result.is_told_apart() == is_fair(looks, pen)

  // A pen that shows on the paper is matched with the other pen that differs from it least.
  claim if difference(looks[pen], Look.blank()) >= points_needed {
    result.pen is some(rival)
      and rival != pen
      and rival < looks.size
      and result.points == difference(looks[pen], looks[rival])
      and every other in 0..looks.size {
        if other != pen { result.points <= difference(looks[pen], looks[other]) }
      }
  } else {
    result.pen is none and result.points == difference(looks[pen], Look.blank())
  }

  blank = Rival { pen: none, points: difference(looks[pen], Look.blank()) }
  if not blank.is_told_apart() { return blank }

  first = if pen == 0 { 1 } else { 0 }
  var closest = Rival { pen: first, points: difference(looks[pen], looks[first]) }
  for other in first + 1..looks.size {
    invariant closest.is_told_apart() == every earlier in 0..other {
      if earlier != pen { difference(looks[pen], looks[earlier]) >= points_needed }
    }

    if other == pen { continue }

    points = difference(looks[pen], looks[other])
    if points < closest.points { closest = Rival { pen: other, points } }
  }

  closest
}

pub fn Rival.is_told_apart(self) -> Bool { @points >= points_needed }

// Returns none if the pen can't be told apart.
pub fn Puzzle.about(looks: [Look], pen: Size) -> Puzzle? {
  require pen < looks.size
  claim (result is not none) == is_fair(looks, pen)
  claim if result is some(puzzle) { puzzle.mystery == pen and puzzle.looks == looks }

  if not closest_rival(looks, pen).is_told_apart() { return none }

  Puzzle { looks: copy looks, mystery: pen }
}

// Returns the pen that's hardest to identify, among those that can be. A tie goes to the first.
pub fn hardest_fair_pen(looks: [Look]) -> Size? {
  claim if result is some(pen) {
    is_fair(looks, pen)
  } else {
    every pen in 0..looks.size { not is_fair(looks, pen) }
  }

  claim if result is some(pen) {
    every other in 0..looks.size {
      if is_fair(looks, other) {
        closest_rival(looks, pen).points <= closest_rival(looks, other).points
      }
    }
  }

  var hardest: Size? = none, fewest_points = 0
  for pen in 0..looks.size {
    invariant if hardest is some(held) {
      is_fair(looks, held) and fewest_points == closest_rival(looks, held).points
    }

    invariant every other in 0..pen {
      if is_fair(looks, other) {
        hardest is not none and fewest_points <= closest_rival(looks, other).points
      }
    }

    rival = closest_rival(looks, pen)
    if rival.is_told_apart() and (hardest is none or rival.points < fewest_points) {
      hardest = pen
      fewest_points = rival.points
    }
  }

  hardest
}
