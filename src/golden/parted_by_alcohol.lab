liquid Water: 10 minutes
liquid Alcohol: 90 minutes
dye Rose: #f03c8c, 40% in water, 40% in alcohol
dye Green: #20a868, 40% in water, 48% in alcohol
pen A: 1 part rose
pen B: 1 part green
