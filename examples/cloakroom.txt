# A cloakroom with an alcove and a post. Lengths are in millimeters.
tile 400 400
joint 3
gap 8

corner 0 0
corner 1650 0
corner 1650 1250
corner 900 1250
corner 900 1600
corner 0 1600

obstacle 1050 480 100 100
