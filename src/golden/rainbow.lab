liquid Water: 12 minutes
dye Sky: #18a8e8, 10% in Water
dye Lemon: #fade28, 26% in Water
dye Rose: #f03c8c, 42% in Water
dye Green: #20a868, 58% in Water
dye Violet: #8040c0, 76% in Water
dye Soot: #383838, 100% in Water
dye Navy: #2848b8, 42% in Water
pen Rainbow: 1 parts Soot, 1 parts Violet, 1 parts Green, 1 parts Rose, 1 parts Lemon, 1 parts Sky
pen Plum: 2 parts Rose, 1 parts Navy
