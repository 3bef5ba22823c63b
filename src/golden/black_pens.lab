# Five black pens, and three liquids to try. The numbers are made up, but plausible.

# How long each liquid takes to climb 10 cm.
liquid Water: 14 minutes
liquid Salt water: 16 minutes
liquid Rubbing alcohol: 45 minutes

# Each dye's color, and how much of it clings to the paper in each liquid.
dye Sky blue: #18a8e8, 8% in water, 14% in salt water, 45% in rubbing alcohol
dye Navy: #2848b8, 14% in water, 58% in salt water, 30% in rubbing alcohol
dye Rose: #f03c8c, 22% in water, 46% in salt water, 25% in rubbing alcohol
dye Scarlet: #ee4430, 25% in water, 78% in salt water, 50% in rubbing alcohol
dye Lemon: #fade28, 12% in water, 30% in salt water, 70% in rubbing alcohol
dye Amber: #f8b020, 18% in water, 70% in salt water, 65% in rubbing alcohol
dye Violet: #8040c0, 70% in water, 88% in salt water, 15% in rubbing alcohol
dye Green: #20a868, 15% in water, 24% in salt water, 55% in rubbing alcohol
dye Soot: #383838, 100% in water, 100% in salt water, 92% in rubbing alcohol

# The mixture in each pen.
pen Felt tip: 4 parts sky blue, 3 parts rose, 3 parts lemon
pen Fineliner: 4 parts sky blue, 3 parts rose, 3 parts amber
pen Brush pen: 3 parts navy, 3 parts scarlet, 3 parts green
pen Rollerball: 3 parts violet, 3 parts sky blue, 3 parts amber
pen Marker: 2 parts soot, 2 parts violet, 1 part lemon
