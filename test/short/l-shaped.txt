tile 300 300
joint 3
gap 8
corner 0 0
corner 2300 0
corner 2300 1400
corner 1250 1400
corner 1250 2350
corner 0 2350
