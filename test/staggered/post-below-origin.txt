stagger 1/3 2/3  # climbing in thirds
tile 600 300
joint 2
gap 10
corner -900 -700
corner 1250 -700
corner 1250 640
corner -900 640
obstacle 100 -120 150 150
