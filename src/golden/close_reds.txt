The best stop in each liquid, within 20 minutes. It takes 25 points to tell two strips apart.

Liquid   Stop  Distinct pens  Distinct pairs     Weakest
Water   14:00         2 of 2          1 of 1  124 points

Use Water, and stop at 14:00, when the wet edge is 100 mm above the ink line.

1. A is most like B (124 points).
   Sky         333,334 units  89 mm  Rf 0.89
   Allura red  333,333 units  59 mm  Rf 0.59
   Ponceau     333,333 units  52 mm  Rf 0.52

2. B is most like A (124 points).
   Sky         333,333 units  89 mm  Rf 0.89
   Allura red  333,333 units  59 mm  Rf 0.59
   Lemon       333,334 units  30 mm  Rf 0.30

Group A
1. 100 mm
2. Sky: 89 mm, Rf 0.89
   Allura red: 59 mm, Rf 0.59
   Ponceau: 52 mm, Rf 0.52 (runs into the band above)
3. Ponceau
4. Pen 1, A
