The best stop in each liquid, within 20 minutes. It takes 25 points to tell two strips apart.

Liquid      Stop  Distinct pens  Distinct pairs     Weakest
Water       2:30         4 of 4          6 of 6  115 points
Salt water  3:00         4 of 4          6 of 6  118 points

Use Salt water, and stop at 3:00, when the wet edge is 40 mm above the ink line.
The worksheets are in gray.

1. Felt tip is most like Gel (118 points).
   Sky   500,000 units  34 mm  Rf 0.84
   Rose  500,000 units  23 mm  Rf 0.58

2. Brush is most like Felt tip (245 points).
   Green  500,000 units  29 mm  Rf 0.72
   Navy   500,000 units  16 mm  Rf 0.41

3. Marker is most like Gel (169 points).
   Sky     250,000 units  34 mm  Rf 0.84
   Violet  500,000 units   6 mm  Rf 0.16
   Soot    250,000 units   0 mm  Rf 0.00

4. Gel is most like Felt tip (118 points).
   Sky     400,000 units  34 mm  Rf 0.84
   Rose    400,000 units  23 mm  Rf 0.58
   Violet  200,000 units   6 mm  Rf 0.16

Groups A, E
1. 40 mm
2. Sky: 34 mm, Rf 0.84
   Rose: 23 mm, Rf 0.58
3. Rose
4. Pen 1, Felt tip

Groups B, F
1. 40 mm
2. Sky: 34 mm, Rf 0.84
   Rose: 23 mm, Rf 0.58
   Violet: 6 mm, Rf 0.16
3. Violet
4. Pen 4, Gel

Group C
1. 40 mm
2. Sky: 34 mm, Rf 0.84
   Violet: 6 mm, Rf 0.16
   Soot: 0 mm, Rf 0.00
3. Soot
4. Pen 3, Marker

Group D
1. 40 mm
2. Green: 29 mm, Rf 0.72
   Navy: 16 mm, Rf 0.41
3. Navy
4. Pen 2, Brush
