# Ink Climbing Wet Paper

Rehearses the lesson in which rising liquid pulls black ink apart into colors. You list liquids, dyes
and pens. It runs every pen up a strip in every liquid, picks the liquid and the stopping time that
best tell the pens apart, and makes an animation and a "which pen wrote the note?" worksheet.

    stet build
    tmp/main examples/black-pens.txt tmp/lesson
    tmp/main examples/black-pens.txt tmp/lesson --minutes 5 --mystery Rollerball

`--minutes` is the longest that the class can wait, 20 unless you say. `--mystery` names the mystery
pen, which is otherwise the hardest one that can still be identified. The folder gets:

- `frames/00.ppm` to `frames/60.ppm`: the clearest trial, evenly spaced from its start to its stop.
- `worksheet.svg`: the mystery strip beside each pen's, with questions. Up to six pens fit on an A4
  page, life size.
- `answer-key.txt`, which is also printed: how each liquid did, when to stop, each band's height and
  Rf, and the answer.

It exits with 1 if there's no fair mystery (you then get no worksheet), 2 for a mistake in the lab
file or the command, and 3 if it couldn't save.

## The lab file

    # The time to climb 10 cm, in whole minutes.
    liquid Water: 14 minutes
    liquid Salt water: 16 minutes

    # A hex or CSS color, then how much clings to the paper in each liquid.
    dye Sky blue: #18a8e8, 8% in water, 14% in salt water
    dye Rose: deeppink, 22% in water, 46% in salt water
    dye Lemon: gold, 12% in water, 30% in salt water

    # Two or more pens.
    pen Felt tip: 4 parts sky blue, 3 parts rose, 3 parts lemon
    pen Fineliner: 2 parts sky blue, 1 part rose

A dye that clings 0% rides with the wet edge, and one that clings 100% stays on the line. If you've
measured a dye's Rf, its cling is 100 × (1 − Rf).

## How it decides

Each pen's line holds a million whole units of dye, on a strip of half-millimeter cells. The wet edge
slows as it rises. Dye in the wet layer rises with it and drifts a little, and the paper keeps taking
its share into the fixed layer. So bands part, but they also widen and fade.

Every half minute, each pair of strips is compared by color, allowing for 2 mm of misalignment. The
clearest trial has the most pens that can be told from all the others and from blank paper. Ties go
to the most pairs told apart, then the largest difference in the weakest of those pairs, then the
largest total difference, and then the shorter wait.

## What's proved, and what's tested

Proved, for any lab:

- A pen's dyes add up to exactly a million units. As the liquid climbs, each dye's count over both
  layers never changes, and no cell's count is negative.
- No dye is ahead of the wet edge, and the colors that the pictures are drawn from are plain white
  there. Drawing the frames and the worksheet from them is only tested.
- The mystery pen differs by at least 25 points from every other pen and from blank paper. Whatever
  the points say, each other pen has a plainly different color from it at some height. A pen is
  refused only if it falls short of those 25 points. That the strips which are judged are those of
  the picked trial is only tested.
- No trial that was tried has a better score than the one picked, which stops within your time.
  That every liquid and half minute is tried, and the scoring itself, are only tested.

Only tested: reading the lab file, the shares of a recipe, how high the edge and the bands climb, the
mixing of colors, that the points agree with the eye on sample inks, and that the worksheet matches
its key and doesn't give the answer away. Indexes and arithmetic that aren't proved safe are checked
as it runs. The model hasn't been measured against real paper, so try the real thing once before class.
