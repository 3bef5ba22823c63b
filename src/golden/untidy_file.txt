The best stop in each liquid, within 20 minutes. It takes 25 points to tell two strips apart.

Liquid      Stop  Distinct pens  Distinct pairs    Weakest
Salt water  8:00         2 of 2          1 of 1  93 points

Use Salt water, and stop at 8:00, when the wet edge is 100 mm above the ink line.

1. Fineliner is most like Felt tip (93 points).
   Sky blue  666,666 units  85 mm  Rf 0.85
   Rose      333,334 units  53 mm  Rf 0.53

2. Felt tip is most like Fineliner (93 points).
   Sky blue  400,000 units  85 mm  Rf 0.85
   Rose      300,000 units  53 mm  Rf 0.53
   Gold      300,000 units  30 mm  Rf 0.30

The mystery is pen 2, Felt tip.
