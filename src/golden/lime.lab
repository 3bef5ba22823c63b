liquid Water: 10 minutes
dye Sky: #18a8e8, 10% in water
dye Primrose: #ffff60, 18% in water
dye Lemon: #ffff20, 60% in water
dye Soot: #383838, 100% in water
pen Lime: 4 parts sky, 2 parts primrose, 2 parts lemon
pen Marker: 1 part soot
