liquid Water: 5 minutes
dye Chalk: #ffffff, 50% in water
dye Navy: #2848b8, 30% in water
pen Invisible: 1 part chalk
pen Biro: 3 parts navy, 1 part chalk
