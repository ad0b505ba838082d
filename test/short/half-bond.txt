tile 600 300
joint 3
gap 8
stagger 1/2
corner 0 0
corner 3100 0
corner 3100 1100
corner 0 1100
