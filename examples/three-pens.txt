# How long each liquid takes to climb 10 cm, in whole minutes.
liquid Water: 14 minutes
liquid Salt water: 16 minutes

# Each dye's hex or CSS color, and how much of it clings to the paper in each liquid.
dye Sky: #18a8e8, 8% in water, 14% in salt water
dye Rose: deeppink, 22% in water, 46% in salt water
dye Lemon: yellow, 12% in water, 70% in salt water
dye Navy: navy, 14% in water, 50% in salt water
dye Soot: #383838, 100% in water, 100% in salt water

# The mixture in each pen. There must be two or more.
pen Felt tip: 4 parts sky, 3 parts rose, 3 parts lemon
pen Fineliner: 4 parts sky, 3 parts rose
pen Marker: 1 part rose, 1 part navy, 2 parts soot
