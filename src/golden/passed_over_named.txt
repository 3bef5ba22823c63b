The best stop in each liquid, within 20 minutes. It takes 25 points to tell two strips apart.

Liquid   Stop  Distinct pens  Distinct pairs     Weakest
Water   10:00         3 of 3          3 of 3  201 points

Use Water, and stop at 10:00, when the wet edge is 100 mm above the ink line.
In gray, Red can't be told from Green, so it can't be a mystery.
In gray, Green can't be told from Red, so it can't be a mystery.

1. Red is most like Green (207 points).
   Rose  1,000,000 units  49 mm  Rf 0.49

2. Green is most like Black (201 points).
   Green  1,000,000 units  49 mm  Rf 0.49

3. Black is most like Green (201 points).
   Soot  1,000,000 units  0 mm  Rf 0.00
