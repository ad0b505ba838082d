Grid position     a tile's lower left corner at 264.5,589, repeating every 603 x 606 mm
Row starts        row 1 at 264.5, row 2 at 465.5, then repeating
First whole tile  lower left corner at 465.5,286
Narrowest piece   253.5 mm (piece 1)
Tiles             2 whole, and 9 cut to make 9 pieces

Area             m²           mm²
Whole tiles    0.36    360,000.00
Cut pieces     1.17  1,172,397.00
Grout          0.02     20,859.00
Movement gaps  0.05     46,944.00
Obstacles      0.00          0.00
Room           1.60  1,600,200.00

Piece  Row  Column  Place       Size         Width  Shape
    1    1       1  8,8         253.5 x 275  253.5  rectangle
    2    1       2  264.5,8     600 x 275      275  rectangle
    3    1       3  867.5,8     600 x 275      275  rectangle
    4    1       4  1470.5,8    571.5 x 275    275  rectangle
    5    2       1  8,286       454.5 x 300    300  rectangle
    6    2       3  1068.5,286  600 x 300    253.5  outline 0,0 600,0 600,266 253.5,266 253.5,300 0,300
    7    2       4  1671.5,286  370.5 x 266    266  rectangle
    8    3       1  8,589       253.5 x 300  253.5  rectangle
    9    3       3  867.5,589   454.5 x 300    300  rectangle
