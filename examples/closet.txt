# A closet, with a boxed-in pipe in one corner. Lengths are in millimeters.
tile 300 300
joint 3
gap 8
corner 0 0
corner 940 0
corner 940 619
corner 0 619
obstacle 0 519 100 100
