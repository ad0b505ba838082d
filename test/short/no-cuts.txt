tile 400 400
joint 0
gap 0
corner 0 0
corner 1200 0
corner 1200 800
corner 0 800
