The best stop in each liquid, within 20 minutes. It takes 25 points to tell two strips apart.

Liquid  Stop  Distinct pens  Distinct pairs     Weakest
Water   6:30         2 of 2          1 of 1  221 points

Use Water, and stop at 6:30, when the wet edge is 71 mm above the ink line.

1. Rainbow is most like Plum (221 points).
   Sky     166,667 units  63 mm  Rf 0.89
   Lemon   166,667 units  52 mm  Rf 0.73
   Rose    166,666 units  41 mm  Rf 0.57
   Green   166,667 units  29 mm  Rf 0.41
   Violet  166,667 units  17 mm  Rf 0.24
   Soot    166,666 units   0 mm  Rf 0.00

2. Plum is most like Rainbow (221 points).
   Rose  666,666 units  41 mm  Rf 0.57
   Navy  333,334 units  41 mm  Rf 0.57

Groups A, C, E, G, I, K, M, O, Q, S, U, W, Y
1. 71 mm
2. Sky: 63 mm, Rf 0.89
   Lemon: 52 mm, Rf 0.73
   Rose: 41 mm, Rf 0.57
   Green: 29 mm, Rf 0.41
   Violet: 17 mm, Rf 0.24
   Soot: 0 mm, Rf 0.00
3. Soot
4. Pen 1, Rainbow

Groups B, D, F, H, J, L, N, P, R, T, V, X, Z
1. 71 mm
2. Rose + Navy: 41 mm, Rf 0.57
3. Rose + Navy
4. Pen 2, Plum
