liquid Water: 14 minutes
dye Amber: #f8b020, 20% in water
dye Rose: #f03c8c, 60% in water
pen ORANGE MARKER: 1 part amber
pen MAROON MARKER: 1 part rose
