The best stop in each liquid, within 20 minutes. It takes 25 points to tell two strips apart.

Liquid  Stop  Distinct pens  Distinct pairs     Weakest
Water   5:00         1 of 2          1 of 1  215 points

Use Water, and stop at 5:00, when the wet edge is 100 mm above the ink line.

1. Invisible can't be told from blank paper (0 points).
   Chalk  1,000,000 units  49 mm  Rf 0.49

2. Biro is most like Invisible (215 points).
   Navy   750,000 units  69 mm  Rf 0.69
   Chalk  250,000 units  49 mm  Rf 0.49

Groups A, B
1. 100 mm
2. Navy: 69 mm, Rf 0.69
3. Navy
4. Pen 2, Biro
