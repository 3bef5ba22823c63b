// The students' worksheet, as an SVG file. Its units are millimeters, so that it prints life size.
import markup
import ./group { Group }
import ./lab { Pen }
import ./label { Room }
import ./look { Look, Palette, Rgb }
import ./puzzle { Puzzle }
import ./rehearsal { Rehearsal }
import ./seen
import ./stopwatch { Seconds, clock }
import ./trace { cells_per_mm, ink_line }

// With one row of strips, this is an A4 page. Each further row makes the page longer.
const page_width = 210
const heading_height = 48
const row_height = 142
const questions_height = 107
const pens_per_row = 6

const font_size = 3.8

// These are measured across the page, or down from the top of a row.
const ruler_x = 21
const mystery_x = 35
const first_pen_x = 65
const lane_width = 25
const paper_width = 16
const surface = 118  // Where the liquid stood.

// A pen's name goes under its strip, and leaves a millimeter before the next. The rest is for
// letters such as j and f, whose ink sticks out past their width.
const pen_room = Room { width_mm: F64(lane_width) - 1.4, font_size_mm: 2.9, columns: 13 }
const pen_name_lines = 3

// The liquid's name follows the time, and ends at the right margin even after the longest.
const liquid_room = Room { width_mm: 139.0, font_size_mm: font_size, columns: 60 }

// The panel behind the mystery strip. Apart from this and the inks, the page is drawn in grays.
const panel = Rgb { red: 0xe9, green: 0xed, blue: 0xf2 }

// Question 2 has a row for each band. Each one past the sixth makes the page longer.
const usual_band_rows = 4
const band_rows_on_a4 = 6

// One strip on the page. `ink_id` names its gradient, `mark` is at its top and `name` is under it.
data PaperStrip { ink_id: Text, mark: Text, name: Str, look: read Look }

// What all of a run's worksheets have in common. Each one adds its own puzzle.
pub data Template { pens: List<Pen>, liquid_name: Text, stop: Seconds, band_rows: Size }

pub fn Template.of(rehearsal: Rehearsal) -> Template {
  Template {
    pens: rehearsal.lab.pens,
    liquid_name: rehearsal.liquid_name(),
    stop: rehearsal.best.stop,
    band_rows: count_band_rows(rehearsal),
  }
}

// Returns how many rows question 2 has. It's the same for every group, so that the rows don't say
// whose mystery is which.
fn count_band_rows(rehearsal: Rehearsal) -> Size {
  var rows = usual_band_rows
  for pen, _ in rehearsal.groups_by_mystery() {
    rows = max(rows, seen.bands(rehearsal.strips[pen], rehearsal.palette).size)
  }

  rows
}

pub fn svg(template: Template, puzzle: Puzzle) -> Text {
  require template.pens.size == puzzle.looks.size

  Template { pens, liquid_name, stop, band_rows } = template
  mystery = PaperStrip {
    ink_id: "mystery",
    mark: "?",
    name: "Mystery ink",
    look: puzzle.looks[puzzle.mystery],
  }

  numbered = List.filled_by(pens.size, at => PaperStrip {
    ink_id: "pen-{at + 1}",
    mark: "{at + 1}",
    name: pens[at].name,
    look: puzzle.looks[at],
  })

  inks = [gradient(mystery)] + numbered.map(strip => gradient(strip))

  palette = puzzle.palette
  is_filtered =
    needs_filter(liquid_name, palette) or pens.any(pen => needs_filter(pen.name, palette))
  filter: Html = if is_filtered { gray_filter() } else { "" }
  rows = List.filled_by(
    pens.size.ceil_div(pens_per_row),
    row => strip_row(mystery, numbered, row, palette),
  )
  questions_top = heading_height + rows.size * row_height
  overflow = max(band_rows - band_rows_on_a4, 0) * band_row_height(band_rows)
  page_height = questions_top + questions_height + overflow
  page: Html = """
    <svg xmlns="http://www.w3.org/2000/svg" width="{page_width}mm" height="{page_height}mm"
      viewBox="0 0 {page_width} {page_height}" font-family="Helvetica, Arial, sans-serif"
      font-size="{font_size}" fill="#222">
    <defs>{inks}{filter}</defs>
    <rect width="{page_width}" height="{page_height}" fill="white"/>
    {heading(liquid_name, stop, puzzle.owner, palette)}
    {rows}
    <g transform="translate(0 {questions_top})">{questions(band_rows, palette)}</g>
    </svg>

    """
  page.xml()
}

fn heading(liquid_name: Str, stop: Seconds, owner: Group?, palette: Palette) -> Html {
  trial: Html = """
    <text x="12" y="41"><tspan font-weight="bold">Time:</tspan> {clock(stop)}<tspan dx="8"
      font-weight="bold">Liquid:</tspan> {label.shortened(liquid_name, liquid_room)}</text>
    """
  """
    <text x="12" y="20" font-size="7.5" font-weight="bold">Which pen wrote the note?</text>{group_label(owner)}
    <text x="132" y="20">Name</text>{rule(144, 198, 20)}
    <text x="12" y="29">A line of each ink was drawn at 0 mm, and a liquid climbed the paper to the dashed line.</text>
    <text x="12" y="35">The mystery ink came from one of the numbered pens.</text>
    {kept_in_palette(trial, liquid_name, palette)}
    """
}

fn group_label(owner: Group?) -> Html {
  name = group.heading([owner else return ""])
  "<text x='198' y='35' text-anchor='end' font-size='6' font-weight='bold'>{name}</text>"
}

// A font may draw an emoji in its own colors, whatever the text's fill. It never does that to
// ASCII.
fn needs_filter(name: Str, palette: Palette) -> Bool { palette is :gray and not name.is_ascii() }

// A filter works on linear light, so this gives the same grays as the rest of the page.
fn gray_filter() -> Html {
  "<filter id='gray'><feColorMatrix type='saturate' values='0'/></filter>"
}

// Passes the markup that draws a name through the gray filter, if the name needs it.
fn kept_in_palette(take drawn: Html, name: Str, palette: Palette) -> Html {
  if needs_filter(name, palette) { "<g filter='url(#gray)'>{drawn}</g>" } else { drawn }
}

// Draws a line to write on.
fn rule(left: Int, right: Int, y: Int) -> Html {
  "<line x1='{left}' y1='{y}' x2='{right}' y2='{y}' stroke='#888' stroke-width='0.2'/>"
}

// Returns how far down its row the bottom of a cell is.
fn y_of(cell: Int) -> F64 { F64(surface) - F64(cell) / F64(cells_per_mm) }

// The colors of a strip's wet cells, from the bottom up.
fn gradient(strip: PaperStrip) -> Html {
  look = strip.look
  var stops = List<Html>()
  for cell, color in look.cells[..look.edge] {
    offset = (F64(cell) + 0.5) / F64(look.edge)
    stops.push("<stop offset='{offset.to_fixed(4)}' stop-color='{hex(color)}'/>")
  }

  "<linearGradient id='{strip.ink_id}' x1='0' y1='1' x2='0' y2='0'>{stops}</linearGradient>\n"
}

fn hex(color: Rgb) -> Text { "#{color.red.hex(2)}{color.green.hex(2)}{color.blue.hex(2)}" }

// Every row starts with the ruler and the mystery strip, so that they're beside each pen.
fn strip_row(mystery: PaperStrip, numbered: [PaperStrip], row: Size, palette: Palette) -> Html {
  var strips: List<Html> = [paper(mystery, mystery_x, palette)]
  for lane, strip in numbered[row * pens_per_row..].first_items(pens_per_row) {
    strips.push(paper(strip, first_pen_x + lane * lane_width, palette))
  }

  panel_fill = hex(panel.printed_in(palette))
  """
    <g transform="translate(0 {heading_height + row * row_height})">
    <rect x="{mystery_x - 11}" y="-3" width="22" height="{surface + 13}" rx="2" fill="{panel_fill}"/>
    {ruler()}
    {strips}
    </g>

    """
}

fn ruler() -> Html {
  var marks = List<Html>()
  for height in 0..=100 {
    y = y_of(ink_line + height * cells_per_mm)
    length = if height % 10 == 0 { 3 } else if height % 5 == 0 { 2 } else { 1 }
    marks.push("<line x1='{ruler_x - length}' y1='{y}' x2='{ruler_x}' y2='{y}' stroke='#222'/>")
    if height % 10 == 0 {
      marks.push("<text x='{ruler_x - 4}' y='{y + 1.0}'>{height}</text>")
    }
  }

  """
    <g font-size="2.8" text-anchor="end" stroke-width="0.15"><text x="{ruler_x}" y="4">mm</text>{marks}</g>
    """
}

// Draws one strip. The ink's shape ends at the wet edge.
fn paper(strip: PaperStrip, middle: Int, palette: Palette) -> Html {
  (left, right) = (middle - paper_width / 2, middle + paper_width / 2)
  (edge_y, start_y) = (y_of(strip.look.edge), y_of(ink_line))
  var lines = List<Html>()
  for at, line in label.wrapped(strip.name, pen_room, pen_name_lines) {
    y = surface + 6 + at * 4
    lines.push("<text x='{middle}' y='{y}' font-size='{pen_room.font_size_mm}'>{line}</text>")
  }

  caption = kept_in_palette("{lines}", strip.name, palette)
  """
    <g text-anchor="middle">
    <rect x="{left}" width="{paper_width}" height="{surface + 1}" fill="white" stroke="#999" stroke-width="0.2"/>
    <rect x="{left + 2}" y="{edge_y}" width="{paper_width - 4}" height="{F64(surface) - edge_y}" fill="url(#{strip.ink_id})"/>
    <line x1="{left}" y1="{start_y}" x2="{right}" y2="{start_y}" stroke="#666" stroke-width="0.15"/>
    <line x1="{left}" y1="{edge_y}" x2="{right}" y2="{edge_y}" stroke="#666" stroke-width="0.25" stroke-dasharray="1 0.7"/>
    <text x="{middle}" y="6" font-size="5" font-weight="bold">{strip.mark}</text>{caption}
    </g>

    """
}

// Extra rows are closer together, so that six leave a margin that a printer can reach.
fn band_row_height(band_rows: Size) -> Int {
  if band_rows > usual_band_rows { 7 } else { 8 }
}

fn questions(band_rows: Size, palette: Palette) -> Html {
  (column, noun) = if palette is :gray { ("Shade", "band") } else { ("Color", "color") }
  step = band_row_height(band_rows)
  last_row = 30 + (band_rows - 1) * step
  (third, fourth) = (last_row + 12, last_row + 23)
  var blanks = List<Html>()
  for y in 30..=last_row by step {
    blanks.append([rule(18, 70, y), rule(78, 126, y), rule(134, 198, y)])
  }

  """
    <text x="12" y="3">1. How high did the wet edge climb?</text>{rule(76, 96, 3)}<text x="98" y="3">mm</text>
    <text x="134" y="3" font-weight="bold">Measure with the printed ruler.</text>
    <text x="12" y="13">2. Measure to the middle of each band that you can see on the mystery strip.</text>
    <g font-size="3.3" font-weight="bold">
    <text x="18" y="21">{column}</text><text x="78" y="21">Height in mm</text>
    <text x="134" y="21">Rf = height ÷ wet edge's height</text>
    </g>
    {blanks}
    <text x="12" y="{third}">3. Which {noun} clings to the paper most?</text>{rule(84, 126, third)}
    <text x="12" y="{fourth}">4. The mystery ink came from pen number</text>{rule(86, 100, fourth)}
    <text x="102" y="{fourth}">because</text>{rule(119, 198, fourth)}{rule(18, 198, fourth + 9)}
    """
}
