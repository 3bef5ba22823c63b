liquid Water: 14 minutes
dye Allura red: #ee4430, 40% in water
dye Ponceau: #ee4430, 47% in water
dye Sky: #18a8e8, 10% in water
dye Lemon: #fade28, 70% in water
pen A: 1 part allura red, 1 part ponceau, 1 part sky
pen B: 1 part allura red, 1 part sky, 1 part lemon
