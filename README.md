# Ink Climbing Wet Paper

Rehearses the lesson in which rising liquid pulls black ink apart into colors. You list liquids, dyes
and pens. It runs every pen up a strip in every liquid, picks the liquid and the stopping time that
best tell the pens apart, and makes an animation and a "which pen wrote the note?" worksheet.

    stet build
    tmp/main examples/black-pens.txt tmp/lesson
    tmp/main examples/black-pens.txt tmp/lesson --minutes 5 --mystery Rollerball
    tmp/main examples/black-pens.txt tmp/lesson --groups 8
    tmp/main examples/black-pens.txt tmp/lesson --gray

`--minutes` is the longest that the class can wait, 20 unless you say. `--mystery` names the mystery
pen, which is otherwise the hardest one that can still be identified. The folder gets:

- `frames/00.ppm` to `frames/60.ppm`: the clearest trial, evenly spaced from its start to its stop,
  to the second.
- `worksheet.svg`: the mystery strip beside each pen's, with questions. Up to six pens fit on an A4
  page, life size.
- `answer-key.txt`, which is also printed: how each liquid did, when to stop, each band's height and
  Rf, and the answer.

It exits with 1 if there's no fair mystery (you then get no worksheet), 2 for a mistake in the lab
file or the command, and 3 if it couldn't save.

## Printing

**For life size, print with no margins.** A browser's usual margins shrink the sheet, and a student's
own ruler then reads less than the key. The ruler on the sheet shrinks with it, so every worksheet says
"Measure with the printed ruler."

In a font with Arial's widths, ASCII names stay on the worksheet and at least 1 mm apart. A pen's name
is wrapped onto up to three lines, and the liquid's has one. What doesn't fit is cut short with "…".
**In a wider font or another script, names may still overlap or run off the page,** as their widths
are only guessed. A line has at most 13 characters for a pen and 60 for the liquid, where a Chinese
character or an emoji counts as two.

## A class set

With `--groups N`, from 1 to 26, the folder gets `worksheet-A.svg`, `worksheet-B.svg` and so on, in
place of `worksheet.svg`. The pens that are fair mysteries are dealt to the groups hardest first,
starting over when they run out. A pen named by `--mystery` goes to group A. On every sheet, question
2 has enough rows for the mystery with the most bands, and at least four. Up to six rows fit on A4.

The key then ends with the answers for each pen that was dealt:

    Groups A, D
    1. 71 mm
    2. Sky: 63 mm, Rf 0.89
       Rose + Navy: 41 mm, Rf 0.57
    3. Rose + Navy
    4. Pen 2, Plum

These are the bands that a student should see. A dye is left out if, alone, it would be 0 points from
blank paper, unless that would leave none. A dye joins the band of the one before it if their heights
in the key differ by 5 mm or less, and a band's height is the mean of all its units. **This is a rule
of thumb, which may join bands that a student could part on a short run.**

A line ends with "(runs into the band above)" if neither color nor a gap parts the two bands. **You
may accept such bands as one.**

- Color parts them unless the sheets are gray, or a dye in one has exactly the color of a dye in the
  other. Colors that are merely similar aren't marked.
- A gap is looked for on the mystery strip in gray, even for a colored sheet, among the half-millimeter
  cells between the two heights in the answers. It's a cell that's white, or at least 5 (of 255)
  lighter than both one of those below it and one of those above it.

Every run that saves first removes `worksheet.svg` and `worksheet-A.svg` to `worksheet-Z.svg`, so
rename one that you want to keep.

## Gray worksheets

With `--gray`, which goes with any other option, every worksheet is drawn in grays alone, for a copier
that has only black toner. Each color becomes the gray that gives the same light, the questions ask
about shades and bands, and the key says "The worksheets are in gray." The bench is still in color, so
the liquid, the stop, the frames and the key's points don't change.

**Gray can change the mystery.** Two pens that differ only in hue can print alike, and a pale one can
vanish. So a pen is then only fair if it can be told apart both in color and in gray. The others are
passed over, and the rest keep their order. If none is left, or the one that you named isn't, you get
no worksheet, a message that says why, and exit code 1. Either way, the key has a line for each pen
that's fair only in color, which names blank paper or else the pen that's closest to it in gray:

    In gray, Felt tip can't be told from Fineliner, so it can't be a mystery.

The groups' answers leave a dye out only if it shows neither in color nor in gray. If none of a band's
dyes shows in gray, its line says "(faint)", as a student may or may not see it. Answer 3 then names
each band from the lowest up to the first that isn't faint, as in "3. Lemon or Sky".

## The lab file

    # The time to climb 10 cm, in whole minutes.
    liquid Water: 14 minutes
    liquid Salt water: 16 minutes

    # A hex or CSS color, then how much clings to the paper in each liquid.
    dye Sky blue: #18a8e8, 8% in water, 14% in salt water
    dye Rose: deeppink, 22% in water, 46% in salt water
    dye Lemon: gold, 12% in water, 30% in salt water

    # Two or more pens.
    pen Felt tip: 4 parts sky blue, 3 parts rose, 3 parts lemon
    pen Fineliner: 2 parts sky blue, 1 part rose

A dye that clings 0% rides with the wet edge, and one that clings 100% stays on the line. If you've
measured a dye's Rf, its cling is 100 × (1 − Rf). The key's Rf comes out lower than yours, by a
little on a full strip, and by more if the liquid has only climbed a centimeter or two.

## How it decides

Each pen's line holds a million whole units of dye, on a strip of half-millimeter cells. The wet edge
slows as it rises. Dye in the wet layer rises with it and drifts a little, and the paper keeps taking
its share into the fixed layer. So bands part, but they also widen and fade.

Every half minute, each pair of strips is compared by color, allowing for 2 mm of misalignment.
Colors as dark as #333333 all count as the same black. The clearest trial has the most pens that can
be told from all the others and from blank paper. Ties go to the most pairs told apart, then the
largest difference in the weakest of those pairs, then the largest total difference, and then the
shorter wait.

**Pens that differ only by a trace of dye may get a very short run,** which stops before their dyes
have parted. That's because a trace is plainest before it spreads.

## What's proved, and what's tested

Proved, for any lab:

- **The dye.** A strip starts with just its pen's dyes, each with its share of the recipe to within
  one unit, and they add up to exactly a million units. As the liquid climbs, each dye's count over
  both layers never changes, and no cell's count is negative.
- **The wet edge.** No dye is ahead of it, and the colors that the pictures are drawn from are plain
  white there.
- **The trial.** Every liquid is tried at every half minute, until it reaches the top or your time
  is up, and at no other time. Each trial is scored on its own strips, by the counts and differences
  above, and none has a better score than the one picked. Only the lab and your time decide which that
  is, so `--gray` can't change it.
- **Each mystery is fair.** It's at least 25 points from every other pen and from blank paper in
  color, and in gray too if its worksheet is gray. Each other strip on the sheet differs from it at
  some height where they aren't both black. No other pen lists the same dyes and parts in the same
  order.
- **Which pen it is.** The first mystery is the pen that you named, or else the fair one that's
  hardest in color. A pen is refused only if it isn't fair. If no pen is fair in color, no other
  liquid or half minute within your time has one that is. That doesn't hold in gray, where you may
  get no mystery though another trial has one.
- **The dealing.** Every group gets a mystery if any does, and no pen is dealt twice until every fair
  one has been dealt. Apart from the one that you named, harder pens are dealt first, and a tie goes
  to the one that's listed first.
- **The bands in the answers.** A strip has at least one. Each dye that shows by itself, at the bench
  or on the sheet, is in exactly one of them. The other dyes are left out, unless no dye shows.
- **Gray strips.** The strips that a gray worksheet is given have equal red, green and blue at every
  height. That they're the right grays, and that the rest of the page has no color, are only tested.
- **What the pictures are drawn from.** Each of the 61 frames is given the picked liquid's name, its
  time, and the strips as they are at that time in that liquid. Each worksheet is given the picked
  trial's liquid, stop and strips, its group, and that group's mystery. It's only made after the
  frames and the key are saved. Drawing them, and the files' names, are only tested.
- **Your lab file.** No file is replaced or removed until the system has said that it isn't the lab
  file.

In these proofs, a trial's strips are what the program's own model gives when it runs each pen up a
new strip, and points are its own measure. The proofs don't say that either is true to life, or that
a run finishes: indexes and arithmetic that aren't proved safe are checked as it runs.

Only tested:

- Reading the lab file and the options, and passing them on to the rehearsal.
- How high the edge and the bands climb, the mixing of colors, and that the points agree with the
  eye on sample inks.
- That two pens with the same mixture, listed in another order or with all the parts multiplied, are
  never the mystery.
- That of two trials which tie in everything, the first wins.
- That once the fair pens run out, they're dealt again in the same order.
- Which dyes show and which join, and each band's name, height and place in the list.
- Which bands are faint or run into the one above, and which ones answer 3 names.
- The drawing. The tests read the frames and the worksheets back, and check their headings, their
  rulers, question 2's rows, and each strip's number, name and colors. An emoji in a name
  is made gray by an SVG filter, so it needs a viewer that applies filters, as a browser does.
- That ASCII names stay on the page and apart, going by a table of Arial's widths.
- The words and numbers in the key, that it names each worksheet's mystery, and that neither the
  worksheets nor the frames give the answer away.
- That a run removes all the old worksheets, and no other file.
- That runs in one folder take turns, and that a crash, a power cut or a failing disk never leaves a
  worksheet beside another run's key. Each test run tries only a sample of those failures.

The model hasn't been measured against real paper, so try the real thing once before class.
