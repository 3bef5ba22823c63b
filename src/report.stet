// The teacher's report, which is also the answer key.
import unicode
import ./compare
import ./fairness { Rival }
import ./group
import ./measure { Height }
import ./rehearsal { Rehearsal }
import ./seen
import ./stopwatch { clock }
import ./strip { Strip }
import ./trace { cells_per_mm, ink_line }
import ./trial

pub fn text(rehearsal: Rehearsal) -> Text {
  var sections: List<Text> = [liquids(rehearsal), advice(rehearsal) + passed_over(rehearsal)]
  for pen in 0..rehearsal.lab.pens.size {
    sections.push(pen_heading(rehearsal, pen) + dye_table(rehearsal.strips[pen]))
  }

  for pen, sharing in rehearsal.groups_by_mystery() {
    sections.push("{group.heading(sharing)}\n{answers(rehearsal, pen)}")
  }

  if rehearsal.puzzles is [made] and made.owner is none {
    sections.push(
      "The mystery is pen {made.mystery + 1}, {rehearsal.lab.pens[made.mystery].name}.\n"
    )
  }

  sections.join("\n")
}

fn liquids(rehearsal: Rehearsal) -> Text {
  pens = rehearsal.lab.pens.size
  var rows: List<List<Text>> = [["Liquid", "Stop", "Distinct pens", "Distinct pairs", "Weakest"]]
  for liquid, listed in rehearsal.lab.liquids {
    best = trial.clearest(rehearsal.trials.filter(tried => tried.liquid == liquid))
    score = best.score
    rows.push([
      listed.name,
      clock(best.stop),
      "{score.distinct_pens} of {pens}",
      "{score.distinct_pairs} of {pens * (pens - 1) / 2}",
      if score.distinct_pairs == 0 { "-" } else { "{score.weakest_points} points" },
    ])
  }

  "The best stop in each liquid, within {rehearsal.time_limit.with_noun("minute", "minutes")}. "
    + "It takes {compare.points_needed} points to tell two strips apart.\n\n"
    + unicode.format_table(rows, [:left, :right, :right, :right, :right])
}

fn advice(rehearsal: Rehearsal) -> Text {
  has_gray_sheets = rehearsal.palette is :gray and not rehearsal.puzzles.is_empty()
  "Use {rehearsal.liquid_name()}, and stop at {clock(rehearsal.best.stop)}, "
    + "when the wet edge is {edge_mm(rehearsal.strips[0])} mm above the ink line.\n"
    + if has_gray_sheets { "The worksheets are in gray.\n" } else { "" }
}

// Writes a line for each pen that's fair in color, but not on the gray sheets.
fn passed_over(rehearsal: Rehearsal) -> Text {
  var lines = ""
  for pen, listed in rehearsal.lab.pens {
    if rehearsal.verdicts[pen].fairness is :only_in_color(rival) {
      other = rival_name(rehearsal, rival)
      lines.add("In gray, {listed.name} can't be told from {other}, so it can't be a mystery.\n")
    }
  }

  lines
}

fn rival_name(rehearsal: Rehearsal, rival: Rival) -> Text {
  if rival.pen is some(other) { rehearsal.lab.pens[other].name } else { "blank paper" }
}

fn edge_mm(strip: Strip) -> F64 { F64(strip.edge - ink_line) / F64(cells_per_mm) }

fn pen_heading(rehearsal: Rehearsal, pen: Size) -> Text {
  rival = rehearsal.verdicts[pen].rival
  relation = if rival.is_told_apart() { "is most like" } else { "can't be told from" }
  other = rival_name(rehearsal, rival)
  points = rival.points.with_noun("point", "points")
  "{pen + 1}. {rehearsal.lab.pens[pen].name} {relation} {other} ({points}).\n"
}

// Lists a strip's dyes from the top down.
fn dye_table(strip: Strip) -> Text {
  var rows = List<List<Text>>()
  for dye in strip.by_cling() {
    noun = if dye.trace.units == 1 { "unit" } else { "units" }
    var row: List<Text> = [" ", dye.name, "{dye.trace.units.with_commas()} {noun}"]
    if Height.of([dye]) is some(height) { row.append(measures(height, strip)) }
    rows.push(row)
  }

  unicode.format_table(rows, [:left, :left, :right, :right])
}

// Writes a height and its Rf, which is that height as a share of the wet edge's.
fn measures(height: Height, strip: Strip) -> List<Text> {
  ["{height.whole_mm()} mm", "Rf {(height.mm / edge_mm(strip)).to_fixed(2)}"]
}

// Answers the worksheet's four questions, for the groups whose mystery is this pen.
fn answers(rehearsal: Rehearsal, pen: Size) -> Text {
  strip = rehearsal.strips[pen]
  visible = seen.bands(strip, rehearsal.palette)
  var rows = List<Text>()
  for at, band in visible {
    var row = "{band.name()}: {measures(band.height(), strip).join(", ")}"
    if band.is_faint(rehearsal.palette) { row.add(" (faint)") }
    if at > 0 and band.runs_into(visible[at - 1], rehearsal.looks[pen], rehearsal.palette) {
      row.add(" (runs into the band above)")
    }

    rows.push(row)
  }

  lowest = seen.possibly_lowest(visible, rehearsal.palette).map(band => band.name())
  """
    1. {edge_mm(strip)} mm
    2. {rows.join("\n   ")}
    3. {lowest.join(" or ")}
    4. Pen {pen + 1}, {rehearsal.lab.pens[pen].name}

    """
}
