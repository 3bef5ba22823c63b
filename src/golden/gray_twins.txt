The best stop in each liquid, within 20 minutes. It takes 25 points to tell two strips apart.

Liquid  Stop  Distinct pens  Distinct pairs  Weakest
Water   0:30         0 of 2          0 of 1        -

Use Water, and stop at 0:30, when the wet edge is 16.5 mm above the ink line.

1. Gel can't be told from Copy (0 points).
   Sky   333,333 units  14 mm  Rf 0.84
   Rose  666,667 units   9 mm  Rf 0.56

2. Copy can't be told from Gel (0 points).
   Sky   333,334 units  14 mm  Rf 0.84
   Rose  666,666 units   9 mm  Rf 0.56
