# A hall of planks that climb in thirds, with a doorway. Lengths are in millimeters.
tile 1200 200
joint 3
gap 8
stagger 1/3 2/3

corner 0 0
corner 500 0
corner 500 -60
corner 1280 -60
corner 1280 0
corner 2900 0
corner 2900 900
corner 1700 900
corner 1700 1350
corner 0 1350
