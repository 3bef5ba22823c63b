liquid Water: 12 minutes
liquid Salt water: 15 minutes
dye Sky: #18a8e8, 8% in Water, 14% in Salt water
dye Navy: #2848b8, 14% in Water, 58% in Salt water
dye Rose: #f03c8c, 22% in Water, 40% in Salt water
dye Violet: #8040c0, 70% in Water, 84% in Salt water
dye Green: #20a868, 15% in Water, 26% in Salt water
dye Soot: #383838, 100% in Water, 100% in Salt water
pen Felt tip: 1 parts Sky, 1 parts Rose
pen Brush: 1 parts Green, 1 parts Navy
pen Marker: 1 parts Soot, 2 parts Violet, 1 parts Sky
pen Gel: 2 parts Sky, 2 parts Rose, 1 parts Violet
