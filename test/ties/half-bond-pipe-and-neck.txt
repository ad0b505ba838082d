# The room of pipe-and-neck.txt, with X and Y swapped, and in half bond.
tile 300 300
joint 3
gap 8
stagger 1/2
corner 0 0
corner 3150 0
corner 3150 3950
corner 0 3950
obstacle 1250 21 20 20
obstacle 600 1050 100 100
obstacle 718 1168 100 100
