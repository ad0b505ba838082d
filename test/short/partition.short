Grid position     a tile's lower left corner at 447,447, repeating every 603 x 603 mm
First whole tile  lower left corner at 447,447
Narrowest piece   262 mm (piece 3)
Tiles             6 whole, and 19 cut to make 22 pieces

Area             m²           mm²
Whole tiles    2.16  2,160,000.00
Cut pieces     4.85  4,854,868.00
Grout          0.06     63,588.00
Movement gaps  0.11    112,544.00
Obstacles      0.10     99,000.00
Room           7.29  7,290,000.00

Piece  Count  Row  Column  Place      Size       Width  Shape
    1      1    1       1  8,8        436 x 436    436  rectangle
    2      1    1       2  447,8      600 x 436    436  rectangle
    3      1    1       3  1050,8     262 x 436    262  rectangle
    4      1    1       3  1388,8     262 x 436    262  rectangle
    5      1    1       4  1653,8     600 x 436    436  rectangle
    6      1    1       5  2256,8     436 x 436    436  rectangle
    7      3  2-4       1  8,447      436 x 600    436  rectangle
    8      1    2       3  1050,447   262 x 600    262  rectangle
    9      1    2       3  1388,447   262 x 600    262  rectangle
   10      3  2-4       5  2256,447   436 x 600    436  rectangle
   12      1    3       3  1050,1050  262 x 600    262  rectangle
   13      1    3       3  1388,1050  262 x 600    262  rectangle
   16      1    4       3  1050,1653  600 x 600    262  outline 0,0 262,0 262,5 338,5 338,0 600,0 600,600 0,600
   18      1    5       1  8,2256     436 x 436    436  rectangle
   19      3    5     2-4  447,2256   600 x 436    436  rectangle
   22      1    5       5  2256,2256  436 x 436    436  rectangle
