# Clockwise, and back to the start
tile 297.5 297.5
joint 2.50
gap 6
corner -500 -400
corner -500 650.5
corner 100 650.5
corner 700 650.5
corner 700 -400
corner -500 -400
obstacle 550 100 300 200  # into the wall
obstacle 480 180 120 220
