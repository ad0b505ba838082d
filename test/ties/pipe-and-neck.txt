# The pipe leaves one piece of 5 mm. That mustn't excuse slivers of 8 mm along the top wall.
tile 300 300
joint 3
gap 8
corner 0 0
corner 3950 0
corner 3950 3150
corner 0 3150
obstacle 21 1250 20 20
obstacle 1050 600 100 100
obstacle 1168 718 100 100
