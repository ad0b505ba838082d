Grid position     a tile's lower left corner at 15,15, repeating every 310 x 310 mm
First whole tile  lower left corner at 15,15
Narrowest piece   none, since no tile is cut
Tiles             9 whole

Area             m²         mm²
Whole tiles    0.81  810,000.00
Cut pieces     0.00        0.00
Grout          0.07   73,600.00
Movement gaps  0.02   18,900.00
Obstacles      0.00        0.00
Room           0.90  902,500.00
