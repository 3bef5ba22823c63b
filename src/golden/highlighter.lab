liquid Water: 14 minutes
dye Navy: #2848b8, 30% in water
dye Yellow: #ffff00, 40% in water
dye Lemon: #fade28, 75% in water
pen Gel: 5 parts navy, 3 parts yellow, 1 part lemon
pen Highlighter: 1 part yellow
