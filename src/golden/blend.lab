liquid Water: 14 minutes
dye Sky: #18a8e8, 20% in Water
dye Lemon: #fade28, 29% in Water
dye Green: #20a868, 36% in Water
dye Rose: #f03c8c, 48% in Water
dye Clear: #ffffff, 41% in Water
dye Violet: #8040c0, 90% in Water
dye Navy: #2848b8, 60% in Water
dye Amber: #f8b020, 80% in Water
pen Blend: 400 parts Sky, 200 parts Lemon, 100 parts Green, 50 parts Clear, 200 parts Rose, 49 parts Navy, 1 parts Violet
pen Plain: 1 parts Amber
