Grid position     a tile's lower left corner at 172,247, repeating every 303 x 303 mm
First whole tile  lower left corner at 172,247
Narrowest piece   161 mm (piece 1)
Tiles             30 whole, and 25 cut to make 25 pieces

Area             m²           mm²
Whole tiles    2.70  2,700,000.00
Cut pieces     1.55  1,551,994.00
Grout          0.08     81,362.00
Movement gaps  0.07     74,144.00
Obstacles      0.00          0.00
Room           4.41  4,407,500.00

Piece  Count  Row  Column  Place      Size       Width  Shape
    1      1    1       1  8,8        161 x 236    161  rectangle
    2      7    1     2-8  172,8      300 x 236    236  rectangle
    9      6  2-7       1  8,247      161 x 300    161  rectangle
   13      1    5       5  1081,1156  300 x 300    161  outline 0,0 300,0 300,236 161,236 161,300 0,300
   14      3    5     6-8  1384,1156  300 x 236    236  rectangle
   18      2  6-7       5  1081,1459  161 x 300    161  rectangle
   21      1    8       1  8,2065     161 x 277    161  rectangle
   22      3    8     2-4  172,2065   300 x 277    277  rectangle
   25      1    8       5  1081,2065  161 x 277    161  rectangle
