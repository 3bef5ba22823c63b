The best stop in each liquid, within 20 minutes. It takes 25 points to tell two strips apart.

Liquid    Stop  Distinct pens  Distinct pairs     Weakest
Water    10:00         2 of 2          1 of 1  207 points
Alcohol  20:00         2 of 2          1 of 1  204 points

Use Water, and stop at 10:00, when the wet edge is 100 mm above the ink line.
In gray, A can't be told from B, so it can't be a mystery.
In gray, B can't be told from A, so it can't be a mystery.

1. A is most like B (207 points).
   Rose  1,000,000 units  59 mm  Rf 0.59

2. B is most like A (207 points).
   Green  1,000,000 units  59 mm  Rf 0.59
