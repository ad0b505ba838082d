Grid position     a tile's lower left corner at 8,476.5, repeating every 603 x 603 mm
First whole tile  none, since every tile is cut
Narrowest piece   465.5 mm (piece 1)
Tiles             0 whole, and 12 cut to make 12 pieces

Area             m²           mm²
Whole tiles    0.00          0.00
Cut pieces     3.35  3,351,600.00
Grout          0.02     24,810.00
Movement gaps  0.07     73,040.00
Obstacles      0.00          0.00
Room           3.45  3,449,450.00

Piece  Count  Row  Column  Place    Size         Width  Shape
    1      6    1     1-6  8,8      600 x 465.5  465.5  rectangle
    7      6    2     1-6  8,476.5  600 x 465.5  465.5  rectangle
