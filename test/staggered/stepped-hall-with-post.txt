tile 300 100
joint 3
gap 8
stagger 1/3 2/3
corner 0 0
corner 280 0
corner 280 150
corner 320 150
corner 320 190
corner 360 190
corner 360 230
corner 400 230
corner 400 270
corner 440 270
corner 440 310
corner 480 310
corner 480 350
corner 480 500
corner 200 500
corner 200 350
corner 160 350
corner 160 310
corner 120 310
corner 120 270
corner 80 270
corner 80 230
corner 40 230
corner 40 190
corner 0 190
corner 0 150
obstacle 20 60 15 15
