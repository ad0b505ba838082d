tile 450 150
joint 3
gap 8
stagger 1/6 4/6 2/6 5/6 3/6
corner 0 0
corner 1500 0
corner 1500 760
corner 1460 760
corner 1460 800
corner 1420 800
corner 1420 840
corner 1380 840
corner 1380 880
corner 1340 880
corner 1340 920
corner 1300 920
corner 1300 960
corner 0 960
obstacle 21 400 20 20
