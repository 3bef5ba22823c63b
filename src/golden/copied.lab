liquid Water: 10 minutes
dye Sky: #18a8e8, 10% in Water
dye Rose: #f03c8c, 40% in Water
dye Amber: #f8b020, 70% in Water
pen Gel: 1 parts Sky, 2 parts Rose
pen Brush: 1 parts Amber
pen Copy: 4 parts Rose, 2 parts Sky
pen Fountain: 1 parts Sky, 1 parts Rose, 1 parts Amber
