tile 300 300
joint 3
gap 8
obstacle-gap 2.5
corner 0 0
corner 316 0
corner 316 316
corner 0 316
obstacle 147 147 22 22
