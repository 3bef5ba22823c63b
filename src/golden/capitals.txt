The best stop in each liquid, within 20 minutes. It takes 25 points to tell two strips apart.

Liquid   Stop  Distinct pens  Distinct pairs     Weakest
Water   13:30         2 of 2          1 of 1  245 points

Use Water, and stop at 13:30, when the wet edge is 98 mm above the ink line.

1. ORANGE MARKER is most like MAROON MARKER (245 points).
   Amber  1,000,000 units  78 mm  Rf 0.79

2. MAROON MARKER is most like ORANGE MARKER (245 points).
   Rose  1,000,000 units  39 mm  Rf 0.40

The mystery is pen 1, ORANGE MARKER.
