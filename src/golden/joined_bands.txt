The best stop in each liquid, within 20 minutes. It takes 25 points to tell two strips apart.

Liquid  Stop  Distinct pens  Distinct pairs     Weakest
Water   4:00         2 of 2          1 of 1  227 points

Use Water, and stop at 4:00, when the wet edge is 49.5 mm above the ink line.

1. Blend is most like Plain (227 points).
   Sky     400,000 units  39 mm  Rf 0.78
   Lemon   200,000 units  34 mm  Rf 0.70
   Green   100,000 units  31 mm  Rf 0.63
   Clear    50,000 units  29 mm  Rf 0.58
   Rose    200,000 units  25 mm  Rf 0.51
   Navy     49,000 units  19 mm  Rf 0.39
   Violet    1,000 units   5 mm  Rf 0.10

2. Plain is most like Blend (227 points).
   Amber  1,000,000 units  10 mm  Rf 0.20

Group A
1. 49.5 mm
2. Sky + Lemon + Green: 36 mm, Rf 0.74
   Rose: 25 mm, Rf 0.51
   Navy: 19 mm, Rf 0.39
3. Navy
4. Pen 1, Blend
