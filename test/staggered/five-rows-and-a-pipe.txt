tile 900 150
joint 2
gap 5
stagger 360 720 180.5 3/5
corner 0 0
corner 2400 0
corner 2400 950
corner 0 950
obstacle 2330 420 15 15
