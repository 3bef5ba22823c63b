liquid Water: 2 minutes
dye Rose: #f03c8c, 50% in water
dye Soot: #383838, 100% in water
pen Red: 1 part rose
pen Black: 1 part soot
pen Third: 1 part teal
