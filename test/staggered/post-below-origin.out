Grid position     a tile's lower left corner at 61.4,185, repeating every 602 x 906 mm
Row starts        row 1 at -540.6, row 2 at -340, row 3 at -741.3, then repeating
First whole tile  lower left corner at 262,-419
Narrowest piece   143 mm (piece 9)
Tiles             5 whole, and 16 cut to make 16 pieces

Area             m²           mm²
Whole tiles    0.90    900,000.00
Cut pieces     1.86  1,857,528.00
Grout          0.03     25,172.00
Movement gaps  0.08     75,800.00
Obstacles      0.02     22,500.00
Room           2.88  2,881,000.00

Piece  Row  Column  Place        Size         Width  Shape
    1    1       1  -890,-690    347.4 x 269    269  rectangle
    2    1       2  -540.6,-690  600 x 269      269  rectangle
    3    1       3  61.4,-690    600 x 269      269  rectangle
    4    1       4  663.4,-690   576.6 x 269    269  rectangle
    5    2       1  -890,-419    548 x 300      300  rectangle
    6    2       2  -340,-419    600 x 300      289  outline 0,0 600,0 600,289 430,289 430,300 0,300
    7    2       4  864,-419     376 x 300      300  rectangle
    8    3       1  -890,-117    146.7 x 300  146.7  rectangle
    9    3       3  -139.3,-117  600 x 300      143  outline 0,0 229.3,0 229.3,157 399.3,157 399.3,0 600,0 600,300 0,300
   10    3       5  1064.7,-117  175.3 x 300  175.3  rectangle
   11    4       1  -890,185     347.4 x 300    300  rectangle
   12    4       4  663.4,185    576.6 x 300    300  rectangle
   13    5       1  -890,487     548 x 143      143  rectangle
   14    5       2  -340,487     600 x 143      143  rectangle
   15    5       3  262,487      600 x 143      143  rectangle
   16    5       4  864,487      376 x 143      143  rectangle
