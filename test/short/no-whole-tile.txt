tile 600 600
joint 3
gap 8
corner 0 0
corner 3631 0
corner 3631 950
corner 0 950
