The best stop in each liquid, within 20 minutes. It takes 25 points to tell two strips apart.

Liquid  Stop  Distinct pens  Distinct pairs     Weakest
Water   5:00         2 of 2          1 of 1  187 points

Use Water, and stop at 5:00, when the wet edge is 68 mm above the ink line.
The worksheets are in gray.

1. Lime is most like Marker (187 points).
   Sky       500,000 units  60 mm  Rf 0.89
   Primrose  250,000 units  55 mm  Rf 0.81
   Lemon     250,000 units  27 mm  Rf 0.39

2. Marker is most like Lime (187 points).
   Soot  1,000,000 units  0 mm  Rf 0.00

Group A
1. 68 mm
2. Sky + Primrose: 58 mm, Rf 0.86
   Lemon: 27 mm, Rf 0.39 (faint)
3. Lemon or Sky + Primrose
4. Pen 1, Lime
