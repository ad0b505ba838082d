tile 600 600
joint 0
gap 0
corner 0 0
corner 600 0
corner 600 600
corner 0 600
obstacle 0 0 150 150
obstacle 390 330 210 270
