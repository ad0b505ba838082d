tile 600 600
joint 3
gap 8
corner 0 0
corner 2700 0
corner 2700 2700
corner 0 2700
obstacle 1320 0 60 1650
