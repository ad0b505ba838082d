# An ordinary room, where the list of cuts overrules the best rows.
tile 300 300
joint 3
gap 8
stagger 1/4 1/2 3/4
corner 0 0
corner 2647 0
corner 2647 -60
corner 3427 -60
corner 3427 0
corner 4008 0
corner 4008 3454
corner 1784 3454
corner 1784 3784
corner 0 3784
obstacle 1260 1453 150 150
obstacle 598 2026 150 150
obstacle 3951 2827 15 15
