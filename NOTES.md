# Notes

## Open questions about the spec
None.

## Rules that must always hold
1. No dye is ever lost or created. It's counted in whole units, and no count goes below zero.
2. No color runs ahead of the wet edge.
3. A pen whose bands can't be told from another's, or from blank paper, is never the mystery, for
   the class or for any group. That goes both for the bench and for the worksheet as it's printed,
   and a pen is only fair if it passes both.
4. Every liquid is tried at every half minute. No liquid and stopping time that were tried tell the
   pens apart better than the ones picked, and those fit in the time that I have.
5. Each worksheet's mystery strip is that of the pen that the key beside it gives for its group, even
   after a run that's cut short, and no worksheet gives the answer away.
6. The frames and the worksheets show the picked trial, at the time that they say, and each strip has
   its own pen's number and name.
7. A run never replaces or removes its lab file.
8. No two groups share a mystery while a fair pen goes unused.
9. Every dye that shows on a mystery strip, at the bench or on the sheet, is in exactly one band of its
   answers.
10. A gray worksheet has no color anywhere on it.
11. `--gray` never changes the liquid, the stop or the frames.

## Other rules that a user would notice

### The lab file
- Its lines may come in any order. A comment takes a whole line. Any line break ends a line, even a
  word processor's soft one.
- Names match whatever their case and the spaces between their words, in the file and in `--mystery`.
  They can't have a comma or a colon.
- A liquid's time and `--minutes` are from 1 to 1,440, and a dye's parts from 1 to 1,000,000. A dye
  with less than a millionth of a pen may get no units.

### The trial and the mystery
- The clock starts when the liquid has wetted the ink line, and a strip's top is 10 cm above that line.
- Pens are told apart by their colors and not their recipes, so two dyes of one color that cling
  alike count as the same. Color blindness isn't allowed for, and nor are gray photocopies of a
  worksheet that was made without `--gray`.
- `--mystery` doesn't change the trial. A pen that can't be told apart in the clearest one is
  refused, even if another would show it.
- The same lab and options always give the same files, and so the same mystery.

### The key and the pictures
- Under each pen, the key lists every dye, even a white one or one of a few units.
- A worksheet that doesn't fit on A4 is one longer page, with the mystery repeated in each row of pens.
- Question 2 always has four rows without `--groups`. With it, the rows count every line in the
  answers, even a band that's faint or runs into another.
- The frames don't show the mystery strip, so they can be played to the class.
- The frames' labels have only Latin capitals, digits and ASCII punctuation, and show a box for
  anything else. A long name there is cut short.

### Saving
- A run replaces the frames and the key in its folder, even if there's no fair mystery.
- If a file that it would replace or remove is the lab file, by its name or through a link, the run
  stops there and exits with 3.
- A run that's cut short may leave old and new frames mixed, and only some of the worksheets, or
  none.
