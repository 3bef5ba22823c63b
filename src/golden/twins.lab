# These pens have different dyes that look the same.
liquid Water: 2 minutes
dye Rose: #f03c8c, 50% in water
dye Pink: #f23e8e, 50% in water
dye Soot: #383838, 100% in water
pen First: 1 part rose
pen Second: 1 part pink
