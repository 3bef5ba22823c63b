# The first two pens are far apart in color, and much the same in gray.
liquid Water: 10 minutes
dye Rose: #f03c8c, 50% in water
dye Green: #20a868, 50% in water
dye Soot: #383838, 100% in water
pen Red: 1 part rose
pen Green: 1 part green
pen Black: 1 part soot
