// What the claims mean by the strips of a trial: each pen is run up a new strip, a second at a
// time, without a pause. None of this runs. A function here returns none if its work would panic.
import ./lab { Lab }
import ./look { Look }
import ./strip { Strip }

// Are these the lab's pens, in order, after this long in this liquid?
pub spec fn are_strips_of(strips: [Strip], lab: Lab, liquid: Size, seconds: Int) -> Bool {
  strips.size == lab.pens.size and every pen, own in strips {
    own.seconds == seconds and strip_at(lab, pen, liquid, seconds) == own
  }
}

// Is this how the lab's pens look, in order, after this long in this liquid?
pub spec fn are_looks_of(looks: [Look], lab: Lab, liquid: Size, seconds: Int) -> Bool {
  looks.size == lab.pens.size
    and every pen, own in looks { look_at(lab, pen, liquid, seconds) == own }
}

pub proof fn same_ink_looks_the_same(
  looks: [Look],
  lab: Lab,
  liquid: Size,
  seconds: Int,
  a: Size,
  b: Size,
) {
  require are_looks_of(looks, lab, liquid, seconds), a < looks.size, b < looks.size
  require lab.pens[a].recipe == lab.pens[b].recipe
  claim looks[a] == looks[b]

  prove new_strip(lab, a, liquid) == new_strip(lab, b, liquid)
}

spec fn strip_at(lab: Lab, pen: Size, liquid: Size, seconds: Int) -> Strip? {
  strip.after(try new_strip(lab, pen, liquid), seconds)
}

spec fn look_at(lab: Lab, pen: Size, liquid: Size, seconds: Int) -> Look? {
  new_look(try strip_at(lab, pen, liquid, seconds))
}

fn new_strip(lab: Lab, pen: Size, liquid: Size) -> Strip? { Strip(lab, pen, liquid) }

fn new_look(strip: Strip) -> Look? { Look.of(strip) }
