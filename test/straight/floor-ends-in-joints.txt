tile 300 300
joint 10
gap 5
corner 0 0
corner 950 0
corner 950 950
corner 0 950
