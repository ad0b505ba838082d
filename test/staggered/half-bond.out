Grid position     a tile's lower left corner at 172.7,551.5, repeating every 603 x 606 mm
Row starts        row 1 at 172.7, row 2 at 474.2, then repeating
First whole tile  lower left corner at 474.2,248.5
Narrowest piece   161.7 mm (piece 1)
Tiles             4 whole, and 12 cut to make 12 pieces

Area             m²           mm²
Whole tiles    0.72    720,000.00
Cut pieces     1.24  1,241,875.00
Grout          0.03     26,181.00
Movement gaps  0.05     46,944.00
Obstacles      0.00          0.00
Room           2.04  2,035,000.00

Piece  Row  Column  Place         Size           Width  Shape
    1    1       1  8,8           161.7 x 237.5  161.7  rectangle
    2    1       2  172.7,8       600 x 237.5    237.5  rectangle
    3    1       3  775.7,8       600 x 237.5    237.5  rectangle
    4    1       4  1378.7,8      463.3 x 237.5  237.5  rectangle
    5    2       1  8,248.5       463.2 x 300      300  rectangle
    6    2       4  1680.2,248.5  161.8 x 300    161.8  rectangle
    7    3       1  8,551.5       161.7 x 300    161.7  rectangle
    8    3       4  1378.7,551.5  463.3 x 300      300  rectangle
    9    4       1  8,854.5       463.2 x 237.5  237.5  rectangle
   10    4       2  474.2,854.5   600 x 237.5    237.5  rectangle
   11    4       3  1077.2,854.5  600 x 237.5    237.5  rectangle
   12    4       4  1680.2,854.5  161.8 x 237.5  161.8  rectangle
