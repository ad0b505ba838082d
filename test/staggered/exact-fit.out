Grid position     a tile's lower left corner at 0,0, repeating every 400 x 400 mm
Row starts        row 1 at 0, row 2 at 200, then repeating
First whole tile  lower left corner at 0,0
Narrowest piece   200 mm (piece 1)
Tiles             8 whole, and 2 cut to make 2 pieces

Area             m²         mm²
Whole tiles    0.64  640,000.00
Cut pieces     0.08   80,000.00
Grout          0.00        0.00
Movement gaps  0.00        0.00
Obstacles      0.00        0.00
Room           0.72  720,000.00

Piece  Row  Column  Place     Size       Width  Shape
    1    2       1  0,200     200 x 200    200  rectangle
    2    2       4  1000,200  200 x 200    200  rectangle
