# Ink Climbing Wet Paper

This program helps a chemistry teacher rehearse the lesson in which rising liquid pulls ink apart into
colors. You list your liquids, dyes and pens. It runs every pen up a paper strip in every liquid, and
picks the liquid and the stopping time that best tell the pens apart. Then it makes an animation, a
"Which pen wrote the note?" worksheet and an answer key.

**The model hasn't been measured against real paper, so try the real thing once before class.**

## Your first lesson

A lab is a plain text file. This one is `examples/three-pens.txt`:

    # How long each liquid takes to climb 10 cm, in whole minutes.
    liquid Water: 14 minutes
    liquid Salt water: 16 minutes

    # Each dye's hex or CSS color, and how much of it clings to the paper in each liquid.
    dye Sky: #18a8e8, 8% in water, 14% in salt water
    dye Rose: deeppink, 22% in water, 46% in salt water
    dye Lemon: yellow, 12% in water, 70% in salt water
    dye Navy: navy, 14% in water, 50% in salt water
    dye Soot: #383838, 100% in water, 100% in salt water

    # The mixture in each pen. There must be two or more.
    pen Felt tip: 4 parts sky, 3 parts rose, 3 parts lemon
    pen Fineliner: 4 parts sky, 3 parts rose
    pen Marker: 1 part rose, 1 part navy, 2 parts soot

From the project's folder, build the program. Then give it the lab, and a folder to save in:

    stet build
    tmp/main examples/three-pens.txt tmp/lesson

It prints the answer key:

    The best stop in each liquid, within 20 minutes. It takes 25 points to tell two strips apart.

    Liquid       Stop  Distinct pens  Distinct pairs     Weakest
    Water       14:00         3 of 3          3 of 3  127 points
    Salt water  12:00         3 of 3          3 of 3  103 points

    Use Water, and stop at 14:00, when the wet edge is 100 mm above the ink line.

    1. Felt tip is most like Fineliner (127 points).
       Sky    400,000 units  91 mm  Rf 0.91
       Lemon  300,000 units  87 mm  Rf 0.87
       Rose   300,000 units  77 mm  Rf 0.77

    2. Fineliner is most like Felt tip (127 points).
       Sky   571,428 units  91 mm  Rf 0.91
       Rose  428,572 units  77 mm  Rf 0.77

    3. Marker is most like Fineliner (129 points).
       Navy  250,000 units  85 mm  Rf 0.85
       Rose  250,000 units  77 mm  Rf 0.77
       Soot  500,000 units   0 mm  Rf 0.00

    The mystery is pen 1, Felt tip.

Points measure how different two strips look. A pen is distinct if it can be told from every other pen
and from blank paper, and only such a pen makes a fair mystery. "Weakest" is the smallest difference
among the pairs that can be told apart. Under each pen are its dyes, each with its share of the ink's
million units, its height, and its Rf, which is that height divided by the wet edge's.

The folder `tmp/lesson` now has three things:

- `worksheet.svg` shows the mystery strip beside each pen's, and asks four questions. Open it in a
  browser to print it. Up to six pens fit on an A4 page.
- `answer-key.txt` is a copy of what was printed.
- `frames/00.ppm` to `frames/60.ppm` show the picked trial from its start to its stop. They're evenly
  spaced, to the second.

**For life size, print with no margins.** A browser's usual margins shrink the sheet, and a student's
own ruler then reads less than the key. The ruler on the sheet shrinks with it, so every worksheet says
"Measure with the printed ruler."

**Rename any worksheet that you want to keep.** Every run that saves first removes `worksheet.svg` and
`worksheet-A.svg` to `worksheet-Z.svg` from its folder.

## Writing your own lab

Copy the lab above, or the larger `examples/black-pens.txt`, and put in your own liquids, dyes and
pens. Every dye needs a cling for every liquid. A pen's parts are proportions, so doubling them all
makes the same ink.

A dye that clings 0% rides with the wet edge, and one that clings 100% stays on the line. If you've
measured a dye's Rf, its cling is 100 × (1 − Rf). The key's Rf comes out lower than yours, by a
little on a full strip, and by more if the liquid has only climbed a centimeter or two.

## Options

You can add any of these to the command, alone or together:

- `--minutes 5` sets the longest that the class can wait. It's 20 unless you say.
- `--mystery Marker` names the mystery pen. Otherwise it's the hardest one that's still fair.
- `--groups 4` makes a class set, with a worksheet for each group. You can have from 1 to 26.
- `--gray` draws the worksheets in grays alone, for a copier that has only black toner.

The program exits with 1 if there's no fair mystery, and you then get no worksheet. It exits with 2 for
a mistake in the lab file or the command, and with 3 if it couldn't save.

### A class set

    tmp/main examples/three-pens.txt tmp/lesson --groups 4

This saves `worksheet-A.svg` to `worksheet-D.svg` in place of `worksheet.svg`. The fair pens are dealt
to the groups hardest first, starting over when they run out. A pen named by `--mystery` goes to group
A. The key then ends with the answers for each pen that was dealt, of which these are the first:

    Groups A, D
    1. 100 mm
    2. Sky + Lemon: 89 mm, Rf 0.89
       Rose: 77 mm, Rf 0.77
    3. Rose
    4. Pen 1, Felt tip

Answer 2 lists the bands that a student should see. Sky and Lemon are only 4 mm apart, so they count as
one band. **This is a rule of thumb, which may join bands that a student could part on a short run.**

A line ends with "(runs into the band above)" if neither color nor a gap parts the two bands. **You
may accept such bands as one.**

### Gray worksheets

    tmp/main examples/three-pens.txt tmp/lesson --gray

Each color becomes the gray that gives the same light, and the questions ask about shades and bands.
The experiment at the bench is still in color, so the liquid, the stop, the frames and the key's points
don't change.

**Gray can change the mystery.** Two pens that differ only in hue can print alike, and a pale one can
vanish. So a pen is then only fair if it can be told apart both in color and in gray. The others are
passed over, and the rest keep their order. In this lab, Lemon is too pale in gray to set Felt tip
apart, so Marker becomes the mystery, and the key says why:

    The worksheets are in gray.
    In gray, Felt tip can't be told from Fineliner, so it can't be a mystery.
    In gray, Fineliner can't be told from Felt tip, so it can't be a mystery.

Each pen that's fair only in color gets such a line, which names blank paper or else the pen that's
closest to it in gray. If no fair pen is left, or the one that you named isn't fair, you still get those
lines, but no worksheet. The program then says why, and exits with 1. It doesn't say whether another
liquid or stop would have had a mystery in gray.

## The fine rules

### How it picks the trial

Each pen's line holds a million whole units of dye, on a strip of half-millimeter cells. The wet edge
slows as it rises. Dye in the wet layer rises with it and drifts a little, and the paper keeps taking
its share into the fixed layer. So bands part, but they also widen and fade.

Every half minute, each pair of strips is compared by color, allowing for 2 mm of misalignment.
Colors as dark as #333333 all count as the same black. The clearest trial has the most pens that can
be told from all the others and from blank paper. Ties go to the most pairs told apart, then the
largest difference in the weakest of those pairs, then the largest total difference, and then the
shorter wait.

**Pens that differ only by a trace of dye may get a very short run,** which stops before their dyes
have parted. That's because a trace is plainest before it spreads.

### Which bands the answers list

A dye shows if, alone, it would be more than 0 points from blank paper. The groups' answers leave out
a dye that shows neither in color nor on the sheet, unless that would leave none. A dye joins the band
of the one before it if their heights in the key differ by 5 mm or less, and a band's height is the
mean of all its units.

A band runs into the one above it unless color or a gap parts them:

- Color parts them unless the sheets are gray, or a dye in one has exactly the color of a dye in the
  other. Colors that are merely similar aren't marked.
- A gap is looked for on the mystery strip in gray, even for a colored sheet, among the half-millimeter
  cells between the two heights in the answers. It's a cell that's white, or at least 5 (of 255)
  lighter than both one of those below it and one of those above it.

On gray sheets, if none of a band's dyes shows in gray, its line says "(faint)", as a student may or
may not see it. Answer 3 then names each band from the lowest up to the first that isn't faint, with
"or" between them.

On every sheet of a class set, question 2 has enough rows for the mystery with the most bands, and at
least four. Up to six rows fit on A4.

### Long names on the worksheet

In a font with Arial's widths, ASCII names stay on the worksheet and at least 1 mm apart. A pen's name
is wrapped onto up to three lines, and the liquid's has one. What doesn't fit is cut short with "…".
**In a wider font or another script, names may still overlap or run off the page,** as their widths
are only guessed. A line has at most 13 characters for a pen and 60 for the liquid, where a Chinese
character or an emoji counts as two.

## What's proved, and what's only tested

These are proved for any lab:

- **The dye.** A strip starts with just its pen's dyes, each with its share of the recipe to within
  one unit, and they add up to exactly a million units. As the liquid climbs, each dye's count over
  both layers never changes, and no cell's count is negative.
- **The wet edge.** No dye is ahead of it, and the colors that the pictures are drawn from are plain
  white there.
- **The trial.** Every liquid is tried at every half minute, until it reaches the top or your time
  is up, and at no other time. Each trial is scored on its own strips, by the counts and differences
  above, and none has a better score than the one picked. Only the lab and your time decide which that
  is, so `--gray` can't change it.
- **Each mystery is fair.** It's at least 25 points from every other pen and from blank paper in
  color, and in gray too if its worksheet is gray. Each other strip on the sheet differs from it at
  some height where they aren't both black. No other pen lists the same dyes and parts in the same
  order.
- **Which pen it is.** The first mystery is the pen that you named, or else the fair one that's
  hardest in color. A pen is refused only if it isn't fair. If no pen is fair in color, no other
  liquid or half minute within your time has one that is. That doesn't hold in gray, where you may
  get no mystery though another trial has one.
- **The dealing.** Every group gets a mystery if any does, and no pen is dealt twice until every fair
  one has been dealt. Apart from the one that you named, harder pens are dealt first, and a tie goes
  to the one that's listed first.
- **The bands in the answers.** A strip has at least one. Each dye that shows by itself, at the bench
  or on the sheet, is in exactly one of them. The other dyes are left out, unless no dye shows.
- **Gray strips.** The strips that a gray worksheet is given have equal red, green and blue at every
  height. That they're the right grays, and that the rest of the page has no color, are only tested.
- **What the pictures are drawn from.** Each of the 61 frames is given the picked liquid's name, its
  time, and the strips as they are at that time in that liquid. Each worksheet is given the picked
  trial's liquid, stop and strips, its group, and that group's mystery. It's only made after the
  frames and the key are saved. Drawing them, and the files' names, are only tested.
- **Your lab file.** No file is replaced or removed until the system has said that it isn't the lab
  file.

In these proofs, a trial's strips are what the program's own model gives when it runs each pen up a
new strip, and points are its own measure. The proofs don't say that either is true to life, or that
a run finishes: indexes and arithmetic that aren't proved safe are checked as it runs.

These are only tested:

- The lab file and the options are read correctly, and are passed on to the rehearsal.
- The edge and the dyes climb as high as they should, colors mix as they should, and the points agree
  with the eye on sample inks.
- Two pens with the same mixture, listed in another order or with all the parts multiplied, are never
  the mystery.
- Of two trials that tie in everything, the one whose liquid is listed first wins.
- Once the fair pens run out, they're dealt again in the same order.
- The right dyes show and join, and each band has the right name, height and place in the list.
- The right bands are marked as faint or as running into the one above, and are named in answer 3.
- The pictures are drawn correctly. The tests read the frames and the worksheets back, and check their
  headings, their rulers, question 2's rows, and each strip's number, name and colors. An emoji in a
  name is made gray by an SVG filter, so it needs a viewer that applies filters, as a browser does.
- ASCII names stay on the page and apart, going by a table of Arial's widths.
- The key and the messages have the right words and numbers, and the key names each worksheet's
  mystery. Neither the worksheets nor the frames give the answer away.
- A run removes all the old worksheets, and no other file.
- Runs in one folder take turns, and a crash, a power cut or a failing disk never leaves a worksheet
  beside another run's key. Each test run tries only a sample of those failures.

To check a change, run `stet prove --thorough` and then `stet test --thorough --scripts`. Each module's
tests are beside it in `src/`. Those that run the whole command are in `src/main.tests` and `src/runs/`,
and their labs and keys are in `src/golden/`.
