tile 400 200
joint 0
gap 0
stagger 1/2
corner 0 0
corner 1200 0
corner 1200 600
corner 0 600
