// Deals the fair pens to the worksheets, as their mysteries.
import ./compare { looks_alike }
import ./fairness { Judgment, as_printed, closest_rival, is_fair, is_fair_in }
import ./group { Group, GroupCount }
import ./look { Look, Palette }

// A strip for each pen as it's printed, one of which is the mystery. A worksheet can only be made
// from one of these.
pub type Puzzle {
  pub readonly palette: Palette,
  pub readonly looks: List<Look>,
  pub readonly mystery: Size,
  pub readonly owner: Group?,  // This is none if the worksheet is for the whole class.
}
  claim @mystery < @looks.size
  // The mystery pen can be told from every other pen, and from blank paper.
  claim is_fair(@looks, @mystery)
  // No other pen matches the mystery strip all the way up, so there's only one right answer.
  claim every other in 0..@looks.size {
    if other != @mystery { not looks_alike(@looks[@mystery], @looks[other]) }
  }
  // In gray, no strip has color at any height.
  claim if @palette is :gray {
    every look in @looks {
      every color in look.cells { color.is_gray() }
    }
  }

// Is pen `a` harder to identify than `b`, or as hard and listed first?
pub spec fn is_harder(looks: [Look], a: Size, b: Size) -> Bool {
  a < looks.size
    and b < looks.size
    and a != b
    and (closest_rival(looks, a).points, a) < (closest_rival(looks, b).points, b)
}

// Returns the pens that can be identified, starting with the one that's hardest at the bench.
fn fair_pens(judged: Judgment) -> List<Size> {
  claim every pen: Size {
    result.has(pen) == is_fair_in(judged.looks, judged.palette, pen)
  }

  claim every later in 0..result.size {
    every earlier in 0..later { is_harder(judged.looks, result[earlier], result[later]) }
  }

  List
    .filled_by(judged.verdicts.size, pen => Size(pen))
    .filter(pen => judged.verdicts[pen].fairness is :fair)
    .sorted_by(pen => judged.verdicts[pen].rival.points)
}

// Returns the pens in the order that they're dealt, or no pens if the wanted one isn't fair.
fn line_up(judged: Judgment, wanted: Size?) -> List<Size> {
  claim every pen in result { is_fair_in(judged.looks, judged.palette, pen) }
  claim if wanted is some(pen) {
    if result.size > 0 {
      result[0] == pen
    } else {
      not is_fair_in(judged.looks, judged.palette, pen)
    }
  }

  claim if wanted is none or result.size > 0 {
    every pen in 0..judged.looks.size {
      if is_fair_in(judged.looks, judged.palette, pen) { result.has(pen) }
    }
  }

  claim every later in 0..result.size {
    every earlier in 0..later {
      result[earlier] != result[later]
        and (wanted == result[earlier] or is_harder(judged.looks, result[earlier], result[later]))
    }
  }

  fair = fair_pens(judged)
  first = wanted else return fair
  if not fair.has(first) { return [] }

  [first] + fair.filter(pen => pen != first)
}

// Returns a puzzle for each group, or one for the whole class if there are no groups. Returns no
// puzzles if there's no fair mystery.
pub fn deal(judged: Judgment, wanted: Size?, groups: GroupCount?) -> List<Puzzle> {
  claim result.size == 0 or result.size == (groups else 1)
  claim are_owned_in_order(result, groups)
  claim every made in result {
    made.palette == judged.palette and made.looks == as_printed(judged.looks, judged.palette)
  }

  claim every made in result { is_fair_in(judged.looks, judged.palette, made.mystery) }
  claim if wanted is some(pen) {
    if result.size > 0 {
      result[0].mystery == pen
    } else {
      not is_fair_in(judged.looks, judged.palette, pen)
    }
  } else {
    result.size > 0
      or every pen in 0..judged.looks.size { not is_fair_in(judged.looks, judged.palette, pen) }
  }

  claim deals_hardest_first(result, judged.looks, judged.palette, wanted)
  claim shares_only_when_all_are_used(result, judged.looks, judged.palette)

  line = line_up(judged, wanted)
  if line.is_empty() { return [] }

  sheets = groups else 1
  puzzles = List.filled_by(sheets, sheet => Puzzle {
    palette: judged.palette,
    looks: judged.printed,
    mystery: line[sheet % line.size],
    owner: if groups is none { none } else { Group(sheet) },
  })

  // This shows the last two claims where each fair pen is first dealt.
  prove every at, pen in line {
    if at < sheets { puzzles[at].mystery == pen }
  }

  puzzles
}

// Does each puzzle go to the group at its position, or else to the whole class?
pub spec fn are_owned_in_order(puzzles: [Puzzle], groups: GroupCount?) -> Bool {
  every sheet, made in puzzles {
    if groups is none { made.owner is none } else { made.owner is some(owner) and owner == sheet }
  }
}

// Is the pen the mystery of a worksheet before this one?
pub spec fn is_dealt_before(puzzles: [Puzzle], pen: Int, sheet: Int) -> Bool {
  any earlier in 0..puzzles.size { earlier < sheet and puzzles[earlier].mystery == pen }
}

// Apart from the wanted pen, is none dealt until every harder one that's fair has been?
pub spec fn deals_hardest_first(
  puzzles: [Puzzle],
  looks: [Look],
  palette: Palette,
  wanted: Size?,
) -> Bool {
  every sheet, made in puzzles {
    every pen in 0..looks.size {
      if wanted != made.mystery
          and is_fair_in(looks, palette, pen)
          and is_harder(looks, pen, made.mystery) {
        is_dealt_before(puzzles, pen, sheet)
      }
    }
  }
}

// Is no pen dealt a second time until every fair one has been dealt?
pub spec fn shares_only_when_all_are_used(
  puzzles: [Puzzle],
  looks: [Look],
  palette: Palette,
) -> Bool {
  every sheet, made in puzzles {
    every pen in 0..looks.size {
      if is_fair_in(looks, palette, pen) and is_dealt_before(puzzles, made.mystery, sheet) {
        is_dealt_before(puzzles, pen, sheet)
      }
    }
  }
}
