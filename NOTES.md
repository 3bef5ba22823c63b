# Notes

## Open questions about the spec
The brief leaves these open. Each has the answer that the program gives today.

- **When can two pens be told apart?** When their strips differ to the eye. The colors are compared,
  and not the recipes, so two different dyes of one color that cling alike count as the same. The
  threshold is a judgment, and so is how dark a color has to be to count as black. Neither has been
  tried on students, or with a real printer.
- **Is a mixture given in units or in proportions?** In proportions. Every pen's line of ink holds a
  million units, so pressing harder with the same ink never makes a different pen.
- **Isn't the dry ink ahead of the wet edge at the start?** The clock starts at the moment when the
  liquid has wetted the ink line, so no frame shows color on dry paper.
- **What if no pen can be told from the rest?** She still gets the frames and the report, to see why,
  but no worksheet.
- **Must the mystery be fair to a color-blind student, or on a gray photocopy?** It isn't checked. A
  red band and a green one at the same height count as plainly different.
- **Should `--mystery` pick the trial that best shows that pen?** It doesn't change the trial. A pen
  that can't be told apart in the clearest one is refused, even if another would show it.
- **Should the key give the Rf that she measured?** It gives the one on the drawn strip. A dye that
  clings 20% has 0.78 when the edge is at 53 mm, and 0.71 when it's at 9.5 mm.
- **Should the key leave out a band that nobody can see?** It lists every dye, even a white one, or
  one of a few units, whose Rf means nothing.
- **How should more than six pens be printed?** The worksheet is one longer page, with the mystery
  repeated in each row. On A4 it has to be shrunk, or else the page ends in the second row's strips.
- **Must the frames survive a power cut?** They aren't synced, so one just after a run may lose them
  while the key and the worksheet stay. Running it again mends that.

## Rules that must always hold
1. No dye is ever lost or created. It's counted in whole units, and no count goes below zero.
2. No color runs ahead of the wet edge.
3. A pen whose bands can't be told from another's is never the mystery.
4. Every liquid is tried at every half minute. No liquid and stopping time that were tried tell the
   pens apart better than the ones picked, and those fit in the time that I have.
5. The worksheet's mystery strip is that of the pen that the answer key names, and the worksheet
   doesn't give the answer away.
6. The frames and the worksheet show the picked trial, at the time that they say, and each strip has
   its own pen's number and name.
7. A run never replaces or removes its lab file.

## Other rules that a user would notice
- A liquid's time and `--minutes` are from 1 to 1,440, and a dye's parts from 1 to 1,000,000. A dye
  with less than a millionth of a pen may get no units.
- A lab file's lines may come in any order. A comment takes a whole line. Any line break ends a line,
  even a word processor's soft one.
- Names match whatever their case and the spaces between their words, in the file and in `--mystery`.
  They can't have a comma or a colon.
- A trial stops when the liquid is 10 cm above the ink line, at the latest. If two liquids tie in
  everything, the one that's listed first wins.
- The same lab and options always give the same files, and so the same mystery.
- A run replaces the frames and the key in its folder, and removes the old worksheet even if it makes
  no new one. Runs that save in the same folder take turns.
- If one of those files is the lab file, by its name or through a link, the run stops there and exits
  with 3, like any other that can't save.
- A run that's cut short may leave old and new frames mixed, and no worksheet.
- The frames don't show the mystery strip, so they can be played to the class.
- The frames' labels have only Latin capitals, digits and ASCII punctuation, and show a box for
  anything else. Long names are cut short in the pictures, where each pen also has its number.
