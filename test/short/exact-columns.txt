tile 300 300
joint 2
gap 5
corner -600 -500
corner 616 -500
corner 616 600
corner -600 600
