tile 600 300
joint 3
gap 8
stagger 1/3
corner 0 0
corner 2050 0
corner 2050 560
corner 1330 560
corner 1330 900
corner 0 900
