Grid position     a tile's lower left corner at 0,0, repeating every 400 x 400 mm
First whole tile  lower left corner at 0,0
Narrowest piece   none, since no tile is cut
Tiles             6 whole

Area             m²         mm²
Whole tiles    0.96  960,000.00
Cut pieces     0.00        0.00
Grout          0.00        0.00
Movement gaps  0.00        0.00
Obstacles      0.00        0.00
Room           0.96  960,000.00
