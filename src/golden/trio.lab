# The first two pens look the same, so only the third can be the mystery.
liquid Water: 2 minutes
dye Rose: #f03c8c, 50% in water
dye Pink: #f23e8e, 50% in water
dye Soot: #383838, 100% in water
pen First: 1 part rose
pen Second: 1 part pink
pen Odd one: 1 part soot
