The best stop in each liquid, within 20 minutes. It takes 25 points to tell two strips apart.

Liquid   Stop  Distinct pens  Distinct pairs     Weakest
Water   14:00         2 of 2          1 of 1  219 points

Use Water, and stop at 14:00, when the wet edge is 100 mm above the ink line.
The worksheets are in gray.
In gray, Highlighter can't be told from blank paper, so it can't be a mystery.

1. Gel is most like Highlighter (219 points).
   Navy    555,555 units  69 mm  Rf 0.69
   Yellow  333,333 units  59 mm  Rf 0.59
   Lemon   111,112 units  25 mm  Rf 0.25

2. Highlighter is most like Gel (219 points).
   Yellow  1,000,000 units  59 mm  Rf 0.59

Groups A, B
1. 100 mm
2. Navy: 69 mm, Rf 0.69
   Yellow: 59 mm, Rf 0.59 (faint) (runs into the band above)
   Lemon: 25 mm, Rf 0.25 (faint)
3. Lemon or Yellow or Navy
4. Pen 1, Gel
