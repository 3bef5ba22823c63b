The best stop in each liquid, within 20 minutes. It takes 25 points to tell two strips apart.

Liquid   Stop  Distinct pens  Distinct pairs     Weakest
Water   13:00         3 of 3          3 of 3  167 points

Use Water, and stop at 13:00, when the wet edge is 96 mm above the ink line.
The worksheets are in gray.

1. Close is most like Five (167 points).
   Rose   500,000 units  57 mm  Rf 0.59
   Green  500,000 units  50 mm  Rf 0.52

2. Faint is most like Five (198 points).
   Sky    875,000 units  85 mm  Rf 0.89
   Lemon  125,000 units  28 mm  Rf 0.30

3. Five is most like Close (167 points).
   Sky    222,222 units  85 mm  Rf 0.89
   Rose   222,222 units  57 mm  Rf 0.59
   Green  222,222 units  50 mm  Rf 0.52
   Lemon  111,111 units  28 mm  Rf 0.30
   Navy   222,223 units   9 mm  Rf 0.10

Group A
1. 96 mm
2. Rose: 57 mm, Rf 0.59
   Green: 50 mm, Rf 0.52 (runs into the band above)
3. Green
4. Pen 1, Close

Group B
1. 96 mm
2. Sky: 85 mm, Rf 0.89
   Rose: 57 mm, Rf 0.59
   Green: 50 mm, Rf 0.52 (runs into the band above)
   Lemon: 28 mm, Rf 0.30 (faint)
   Navy: 9 mm, Rf 0.10
3. Navy
4. Pen 3, Five

Group C
1. 96 mm
2. Sky: 85 mm, Rf 0.89
   Lemon: 28 mm, Rf 0.30 (faint)
3. Lemon or Sky
4. Pen 2, Faint
