tile 200 200
joint 3
gap 8
stagger 1/2
corner 0 0
corner 400 0
corner 400 200
corner 450 200
corner 450 250
corner 500 250
corner 500 300
corner 550 300
corner 550 350
corner 600 350
corner 600 400
corner 650 400
corner 650 450
corner 700 450
corner 700 500
corner 700 700
corner 300 700
corner 300 500
corner 250 500
corner 250 450
corner 200 450
corner 200 400
corner 150 400
corner 150 350
corner 100 350
corner 100 300
corner 50 300
corner 50 250
corner 0 250
corner 0 200
