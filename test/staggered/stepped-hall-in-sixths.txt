tile 150 100
joint 2
gap 8
stagger 1/6 2/6 3/6 4/6 5/6
corner 0 0
corner 300 0
corner 300 100
corner 325 100
corner 325 125
corner 350 125
corner 350 150
corner 375 150
corner 375 175
corner 400 175
corner 400 200
corner 425 200
corner 425 225
corner 450 225
corner 450 250
corner 475 250
corner 475 275
corner 500 275
corner 500 300
corner 500 400
corner 200 400
corner 200 300
corner 175 300
corner 175 275
corner 150 275
corner 150 250
corner 125 250
corner 125 225
corner 100 225
corner 100 200
corner 75 200
corner 75 175
corner 50 175
corner 50 150
corner 25 150
corner 25 125
corner 0 125
corner 0 100
