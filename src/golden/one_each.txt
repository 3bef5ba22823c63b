The best stop in each liquid, within 20 minutes. It takes 25 points to tell two strips apart.

Liquid       Stop  Distinct pens  Distinct pairs     Weakest
Water       14:00         3 of 3          3 of 3   58 points
Salt water  15:30         3 of 3          3 of 3  127 points

Use Salt water, and stop at 15:30, when the wet edge is 98 mm above the ink line.

1. Marker is most like Fineliner (284 points).
   Navy  666,667 units  41 mm  Rf 0.42
   Soot  333,333 units   0 mm  Rf 0.00

2. Felt tip is most like Fineliner (127 points).
   Sky    400,000 units  83 mm  Rf 0.85
   Lemon  300,000 units  68 mm  Rf 0.69
   Rose   300,000 units  52 mm  Rf 0.53

3. Fineliner is most like Felt tip (127 points).
   Sky    400,000 units  83 mm  Rf 0.85
   Rose   300,000 units  52 mm  Rf 0.53
   Amber  300,000 units  29 mm  Rf 0.30

Group A
1. 98 mm
2. Sky: 83 mm, Rf 0.85
   Lemon: 68 mm, Rf 0.69
   Rose: 52 mm, Rf 0.53
3. Rose
4. Pen 2, Felt tip

Group B
1. 98 mm
2. Sky: 83 mm, Rf 0.85
   Rose: 52 mm, Rf 0.53
   Amber: 29 mm, Rf 0.30
3. Amber
4. Pen 3, Fineliner

Group C
1. 98 mm
2. Navy: 41 mm, Rf 0.42
   Soot: 0 mm, Rf 0.00
3. Soot
4. Pen 1, Marker
