# Notes

## Open questions about the spec
The brief leaves these open. Each has the answer that the program gives today.

- **When can two pens be told apart?** When their strips differ to the eye. The colors are compared,
  and not the recipes, so two different dyes of one color that cling alike count as the same. The
  threshold is a judgment, and hasn't been tried on students.
- **Is a mixture given in units or in proportions?** In proportions. Every pen's line of ink holds a
  million units, so pressing harder with the same ink never makes a different pen.
- **Isn't the dry ink ahead of the wet edge at the start?** The clock starts at the moment when the
  liquid has wetted the ink line, so no frame shows color on dry paper.
- **What if no pen can be told from the rest?** She still gets the frames and the report, to see why,
  but no worksheet.

## Rules that must always hold
1. No dye is ever lost or created. It's counted in whole units, and no count goes below zero.
2. No color runs ahead of the wet edge.
3. A pen whose bands can't be told from another's is never the mystery.
4. No liquid and stopping time that were tried tell the pens apart better than the ones picked, and
   those fit in the time that I have.
5. The worksheet's mystery strip is that of the pen that the answer key names, and the worksheet
   doesn't give the answer away.
