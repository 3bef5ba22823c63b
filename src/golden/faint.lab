liquid Water: 14 minutes
dye Sky: #18a8e8, 10% in water
dye Rose: #f03c8c, 40% in water
dye Green: #20a868, 47% in water
dye Lemon: #fade28, 70% in water
dye Navy: #2848b8, 90% in water
pen Close: 1 part rose, 1 part green
pen Faint: 7 parts sky, 1 part lemon
pen Five: 2 parts sky, 2 parts rose, 2 parts green, 1 part lemon, 2 parts navy
