# Pens first.
pen Fineliner: 2 parts SKY  blue, 1 part rose
pen Felt tip: 4 parts sky blue,3 parts Rose,3 parts gold

dye Sky blue: rgb(24, 168, 232), 14% in salt water
dye Rose: deeppink, 46% in SALT WATER
dye Gold: gold, 70% in salt water
liquid Salt water: 8 minutes
