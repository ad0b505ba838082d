Grid position     a tile's lower left corner at 8,8, repeating every 303 x 303 mm
First whole tile  none, since every tile is cut
Narrowest piece   136.5 mm (piece 1)
Tiles             0 whole, and 1 cut to make 1 piece

Area             m²        mm²
Whole tiles    0.00       0.00
Cut pieces     0.09  89,271.00
Grout          0.00       0.00
Movement gaps  0.01  10,101.00
Obstacles      0.00     484.00
Room           0.10  99,856.00

Piece  Row  Column  Place  Size       Width  Shape
    1    1       1  8,8    300 x 300  136.5  outline 0,0 300,0 300,300 0,300; hole 136.5,136.5 136.5,163.5 163.5,163.5 163.5,136.5
