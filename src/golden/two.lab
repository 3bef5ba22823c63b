liquid Water: 10 minutes
dye Sky: #18a8e8, 10% in Water
dye Rose: #f03c8c, 40% in Water
dye Navy: #2848b8, 75% in Water
pen Gel: 1 parts Sky, 2 parts Rose
pen Fountain: 1 parts Navy
