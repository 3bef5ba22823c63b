The best stop in each liquid, within 20 minutes. It takes 25 points to tell two strips apart.

Liquid  Stop  Distinct pens  Distinct pairs    Weakest
Water   0:30         2 of 2          1 of 1  99 points
Brine   0:30         2 of 2          1 of 1  99 points

Use Water, and stop at 0:30, when the wet edge is 26 mm above the ink line.

1. First is most like Second (99 points).
   Red  1,000,000 units  0 mm  Rf 0.00

2. Second is most like First (99 points).
   Blue  1,000,000 units  0 mm  Rf 0.00

The mystery is pen 1, First.
