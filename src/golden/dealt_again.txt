The best stop in each liquid, within 20 minutes. It takes 25 points to tell two strips apart.

Liquid   Stop  Distinct pens  Distinct pairs    Weakest
Water   10:00         2 of 4          5 of 6  93 points

Use Water, and stop at 10:00, when the wet edge is 100 mm above the ink line.

1. Gel can't be told from Copy (0 points).
   Sky   333,333 units  89 mm  Rf 0.89
   Rose  666,667 units  59 mm  Rf 0.59

2. Brush is most like Fountain (182 points).
   Amber  1,000,000 units  30 mm  Rf 0.30

3. Copy can't be told from Gel (0 points).
   Sky   333,334 units  89 mm  Rf 0.89
   Rose  666,666 units  59 mm  Rf 0.59

4. Fountain is most like Gel (93 points).
   Sky    333,333 units  89 mm  Rf 0.89
   Rose   333,333 units  59 mm  Rf 0.59
   Amber  333,334 units  30 mm  Rf 0.30

Groups A, C, E
1. 100 mm
2. Sky: 89 mm, Rf 0.89
   Rose: 59 mm, Rf 0.59
   Amber: 30 mm, Rf 0.30
3. Amber
4. Pen 4, Fountain

Groups B, D
1. 100 mm
2. Amber: 30 mm, Rf 0.30
3. Amber
4. Pen 2, Brush
