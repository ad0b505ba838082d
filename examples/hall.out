Grid position     a tile's lower left corner at 248.5,553, repeating every 1203 x 609 mm
Row starts        row 1 at 248.5, row 2 at 649.5, row 3 at 1050.5, then repeating
First whole tile  lower left corner at 649.5,147
Narrowest piece   136 mm (piece 1)
Tiles             4 whole, and 18 cut to make 18 pieces

Area             m²           mm²
Whole tiles    0.96    960,000.00
Cut pieces     2.34  2,340,272.00
Grout          0.05     52,824.00
Movement gaps  0.07     68,704.00
Obstacles      0.00          0.00
Room           3.42  3,421,800.00

Piece  Row  Column  Place        Size          Width  Shape
    1    1       1  8,8          237.5 x 136     136  rectangle
    2    1       2  248.5,-52    1200 x 196      136  outline 259.5,0 1023.5,0 1023.5,60 1200,60 1200,196 0,196 0,60 259.5,60
    3    1       3  1451.5,8     1200 x 136      136  rectangle
    4    1       4  2654.5,8     237.5 x 136     136  rectangle
    5    2       1  8,147        638.5 x 200     200  rectangle
    6    2       3  1852.5,147   1039.5 x 200    200  rectangle
    7    3       1  8,350        1039.5 x 200    200  rectangle
    8    3       3  2253.5,350   638.5 x 200     200  rectangle
    9    4       1  8,553        237.5 x 200     200  rectangle
   10    4       4  2654.5,553   237.5 x 200     200  rectangle
   11    5       1  8,756        638.5 x 200     200  rectangle
   12    5       2  649.5,756    1200 x 200      136  outline 0,0 1200,0 1200,136 1042.5,136 1042.5,200 0,200
   13    5       3  1852.5,756   1039.5 x 136    136  rectangle
   14    6       1  8,959        1039.5 x 200    200  rectangle
   15    6       2  1050.5,959   641.5 x 200     200  rectangle
   16    7       1  8,1162       237.5 x 180     180  rectangle
   17    7       2  248.5,1162   1200 x 180      180  rectangle
   18    7       3  1451.5,1162  240.5 x 180     180  rectangle
