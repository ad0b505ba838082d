tile 300 300
joint 3
gap 8
corner 0 0
corner 6000 0
corner 6000 5000
corner 0 5000
