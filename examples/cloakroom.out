Grid position     a tile's lower left corner at 236,188, repeating every 403 x 403 mm
First whole tile  lower left corner at 236,188
Narrowest piece   177 mm (piece 1)
Tiles             6 whole, and 17 cut to make 17 pieces

Area             m²           mm²
Whole tiles    0.96    960,000.00
Cut pieces     1.32  1,318,160.00
Grout          0.03     34,140.00
Movement gaps  0.06     55,200.00
Obstacles      0.01     10,000.00
Room           2.38  2,377,500.00

Piece  Row  Column  Place     Size       Width  Shape
    1    1       1  8,8       225 x 177    177  rectangle
    2    1       2  236,8     400 x 177    177  rectangle
    3    1       3  639,8     400 x 177    177  rectangle
    4    1       4  1042,8    400 x 177    177  rectangle
    5    1       5  1445,8    197 x 177    177  rectangle
    6    2       1  8,188     225 x 400    225  rectangle
    7    2       4  1042,188  400 x 400    284  outline 0,0 400,0 400,400 116,400 116,284 0,284
    8    2       5  1445,188  197 x 400    197  rectangle
    9    3       1  8,591     225 x 400    225  rectangle
   10    3       5  1445,591  197 x 400    197  rectangle
   11    4       1  8,994     225 x 400    225  rectangle
   12    4       3  639,994   400 x 400    248  outline 0,0 400,0 400,248 253,248 253,400 0,400
   13    4       4  1042,994  400 x 248    248  rectangle
   14    4       5  1445,994  197 x 248    197  rectangle
   15    5       1  8,1397    225 x 195    195  rectangle
   16    5       2  236,1397  400 x 195    195  rectangle
   17    5       3  639,1397  253 x 195    195  rectangle
