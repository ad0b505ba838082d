Grid position     a tile's lower left corner at 0,0, repeating every 600 x 600 mm
First whole tile  none, since every tile is cut
Narrowest piece   300 mm (piece 1)
Tiles             0 whole, and 1 cut to make 1 piece

Area             m²         mm²
Whole tiles    0.00        0.00
Cut pieces     0.28  280,800.00
Grout          0.00        0.00
Movement gaps  0.00        0.00
Obstacles      0.08   79,200.00
Room           0.36  360,000.00

Piece  Row  Column  Place  Size       Width  Shape
    1    1       1  0,0    600 x 600    300  outline 150,0 600,0 600,330 390,330 390,600 0,600 0,150 150,150
