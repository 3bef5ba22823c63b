The best stop in each liquid, within 1 minute. It takes 25 points to tell two strips apart.

Liquid           Stop  Distinct pens  Distinct pairs    Weakest
Water            1:00         2 of 5         8 of 10  28 points
Salt water       1:00         5 of 5        10 of 10  87 points
Rubbing alcohol  1:00         3 of 5         9 of 10  31 points

Use Salt water, and stop at 1:00, when the wet edge is 19 mm above the ink line.
The worksheets are in gray.
In gray, Felt tip can't be told from Fineliner, so it can't be a mystery.
In gray, Fineliner can't be told from Felt tip, so it can't be a mystery.

1. Felt tip is most like Fineliner (87 points).
   Sky blue  400,000 units  15 mm  Rf 0.81
   Lemon     300,000 units  13 mm  Rf 0.66
   Rose      300,000 units  10 mm  Rf 0.51

2. Fineliner is most like Felt tip (87 points).
   Sky blue  400,000 units  15 mm  Rf 0.81
   Rose      300,000 units  10 mm  Rf 0.51
   Amber     300,000 units   5 mm  Rf 0.28

3. Brush pen is most like Rollerball (161 points).
   Green    333,334 units  14 mm  Rf 0.72
   Navy     333,333 units   8 mm  Rf 0.40
   Scarlet  333,333 units   4 mm  Rf 0.21

4. Rollerball is most like Marker (134 points).
   Sky blue  333,333 units  15 mm  Rf 0.81
   Amber     333,334 units   5 mm  Rf 0.28
   Violet    333,333 units   2 mm  Rf 0.11

5. Marker is most like Rollerball (134 points).
   Lemon   200,000 units  13 mm  Rf 0.66
   Violet  400,000 units   2 mm  Rf 0.11
   Soot    400,000 units   0 mm  Rf 0.00

Groups A, D
1. 19 mm
2. Sky blue: 15 mm, Rf 0.81
   Amber + Violet: 4 mm, Rf 0.20
3. Amber + Violet
4. Pen 4, Rollerball

Groups B, E
1. 19 mm
2. Lemon: 13 mm, Rf 0.66
   Violet + Soot: 1 mm, Rf 0.06
3. Violet + Soot
4. Pen 5, Marker

Group C
1. 19 mm
2. Green: 14 mm, Rf 0.72
   Navy + Scarlet: 6 mm, Rf 0.30
3. Navy + Scarlet
4. Pen 3, Brush pen
