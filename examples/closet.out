Grid position     a tile's lower left corner at 218.5,5, repeating every 303 x 303 mm
First whole tile  lower left corner at 218.5,308
Narrowest piece   107.5 mm (piece 4)
Tiles             2 whole, and 6 cut to make 6 pieces

Area             m²         mm²
Whole tiles    0.18  180,000.00
Cut pieces     0.36  356,555.00
Grout          0.01   10,617.00
Movement gaps  0.02   24,688.00
Obstacles      0.01   10,000.00
Room           0.58  581,860.00

Piece  Row  Column  Place      Size         Width  Shape
    1    1       1  8,8        207.5 x 297  207.5  rectangle
    2    1       2  218.5,8    300 x 297      297  rectangle
    3    1       3  521.5,8    300 x 297      297  rectangle
    4    1       4  824.5,8    107.5 x 297  107.5  rectangle
    5    2       1  8,308      207.5 x 300  107.5  outline 0,0 207.5,0 207.5,300 100,300 100,203 0,203
    6    2       4  824.5,308  107.5 x 300  107.5  rectangle
