liquid Water: 5 minutes
liquid Brine: 5 minutes
dye Red: #ff0000, 100% in water, 100% in brine
dye Blue: #0000ff, 100% in water, 100% in brine
pen First: 1 part red
pen Second: 1 part blue
