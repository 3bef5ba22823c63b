The best stop in each liquid, within 20 minutes. It takes 25 points to tell two strips apart.

Liquid   Stop  Distinct pens  Distinct pairs     Weakest
Water   10:00         2 of 2          1 of 1  303 points

Use Water, and stop at 10:00, when the wet edge is 100 mm above the ink line.
The worksheets are in gray.

1. Gel is most like Fountain (303 points).
   Sky   333,333 units  89 mm  Rf 0.89
   Rose  666,667 units  59 mm  Rf 0.59

2. Fountain is most like Gel (303 points).
   Navy  1,000,000 units  25 mm  Rf 0.25

Groups A, C
1. 100 mm
2. Navy: 25 mm, Rf 0.25
3. Navy
4. Pen 2, Fountain

Group B
1. 100 mm
2. Sky: 89 mm, Rf 0.89
   Rose: 59 mm, Rf 0.59
3. Rose
4. Pen 1, Gel
