The best stop in each liquid, within 20 minutes. It takes 25 points to tell two strips apart.

Liquid   Stop  Distinct pens  Distinct pairs     Weakest
Water   13:30         2 of 2          1 of 1  156 points

Use Water, and stop at 13:30, when the wet edge is 98 mm above the ink line.

1. A is most like B (156 points).
   Sky         333,334 units  87 mm  Rf 0.89
   Allura red  333,333 units  58 mm  Rf 0.59
   Ponceau     333,333 units  44 mm  Rf 0.45

2. B is most like A (156 points).
   Sky         333,333 units  87 mm  Rf 0.89
   Allura red  333,333 units  58 mm  Rf 0.59
   Lemon       333,334 units  29 mm  Rf 0.30

Group A
1. 98 mm
2. Sky: 87 mm, Rf 0.89
   Allura red: 58 mm, Rf 0.59
   Ponceau: 44 mm, Rf 0.45
3. Ponceau
4. Pen 1, A
