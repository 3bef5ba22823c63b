The best stop in each liquid, within 5 minutes. It takes 25 points to tell two strips apart.

Liquid      Stop  Distinct pens  Distinct pairs     Weakest
Water       4:30         3 of 3          3 of 3   35 points
Salt water  5:00         3 of 3          3 of 3  121 points

Use Salt water, and stop at 5:00, when the wet edge is 52 mm above the ink line.

1. Marker is most like Felt tip (253 points).
   Navy  666,667 units  21 mm  Rf 0.41
   Soot  333,333 units   0 mm  Rf 0.00

2. Felt tip is most like Fineliner (121 points).
   Sky    400,000 units  44 mm  Rf 0.84
   Lemon  300,000 units  36 mm  Rf 0.69
   Rose   300,000 units  28 mm  Rf 0.53

3. Fineliner is most like Felt tip (121 points).
   Sky    400,000 units  44 mm  Rf 0.84
   Rose   300,000 units  28 mm  Rf 0.53
   Amber  300,000 units  15 mm  Rf 0.29

Group A
1. 52 mm
2. Navy: 21 mm, Rf 0.41
   Soot: 0 mm, Rf 0.00
3. Soot
4. Pen 1, Marker

Group B
1. 52 mm
2. Sky: 44 mm, Rf 0.84
   Lemon: 36 mm, Rf 0.69
   Rose: 28 mm, Rf 0.53
3. Rose
4. Pen 2, Felt tip
