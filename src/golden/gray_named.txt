The best stop in each liquid, within 5 minutes. It takes 25 points to tell two strips apart.

Liquid  Stop  Distinct pens  Distinct pairs     Weakest
Water   5:00         2 of 2          1 of 1  285 points

Use Water, and stop at 5:00, when the wet edge is 68 mm above the ink line.
The worksheets are in gray.

1. Gel is most like Fountain (285 points).
   Sky   333,333 units  60 mm  Rf 0.89
   Rose  666,667 units  40 mm  Rf 0.59

2. Fountain is most like Gel (285 points).
   Navy  1,000,000 units  17 mm  Rf 0.25

The mystery is pen 2, Fountain.
