liquid Water: 14 minutes
liquid Salt water: 16 minutes
dye Sky: #18a8e8, 8% in Water, 14% in Salt water
dye Navy: #2848b8, 14% in Water, 58% in Salt water
dye Rose: #f03c8c, 22% in Water, 46% in Salt water
dye Lemon: #fade28, 12% in Water, 30% in Salt water
dye Amber: #f8b020, 18% in Water, 70% in Salt water
dye Soot: #383838, 100% in Water, 100% in Salt water
pen Marker: 1 parts Soot, 2 parts Navy
pen Felt tip: 4 parts Sky, 3 parts Rose, 3 parts Lemon
pen Fineliner: 4 parts Sky, 3 parts Rose, 3 parts Amber
