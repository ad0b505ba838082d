Grid position     a tile's lower left corner at 661,415, repeating every 902 x 760 mm
Row starts        row 1 at 479, row 2 at 841.5, row 3 at 300.2, row 4 at 661, row 5 at 119, then repeating
First whole tile  lower left corner at 841.5,111
Narrowest piece   45 mm (piece 10)
Tiles             8 whole, and 17 cut to make 17 pieces

Area             m²           mm²
Whole tiles    1.08  1,080,000.00
Cut pieces     1.13  1,132,475.00
Grout          0.03     33,500.00
Movement gaps  0.03     33,800.00
Obstacles      0.00        225.00
Room           2.28  2,280,000.00

Piece  Row  Column  Place       Size         Width  Shape
    1    1       1  5,5         472 x 104      104  rectangle
    2    1       2  479,5       900 x 104      104  rectangle
    3    1       3  1381,5      900 x 104      104  rectangle
    4    1       4  2283,5      112 x 104      104  rectangle
    5    2       1  5,111       834.5 x 150    150  rectangle
    6    2       3  1743.5,111  651.5 x 150    150  rectangle
    7    3       1  5,263       293.2 x 150    150  rectangle
    8    3       4  2104.2,263  290.8 x 150    150  rectangle
    9    4       1  5,415       654 x 150      150  rectangle
   10    4       3  1563,415    832 x 150       45  outline 0,0 762,0 762,25 787,25 787,0 832,0 832,150 0,150
   11    5       1  5,567       112 x 150      112  rectangle
   12    5       4  1923,567    472 x 150      150  rectangle
   13    6       1  5,719       472 x 150      150  rectangle
   14    6       4  2283,719    112 x 150      112  rectangle
   15    7       1  5,871       834.5 x 74      74  rectangle
   16    7       2  841.5,871   900 x 74        74  rectangle
   17    7       3  1743.5,871  651.5 x 74      74  rectangle
