Grid position     a tile's lower left corner at 97,301.5, repeating every 203 x 406 mm
Row starts        row 1 at 97, row 2 at 198.5, then repeating
First whole tile  none, since every tile is cut
Narrowest piece   39 mm (piece 7)
Tiles             0 whole, and 12 cut to make 12 pieces

Area             m²         mm²
Whole tiles    0.00        0.00
Cut pieces     0.27  265,726.50
Grout          0.01    7,129.50
Movement gaps  0.02   22,144.00
Obstacles      0.00        0.00
Room           0.30  295,000.00

Piece  Row  Column  Place        Size          Width  Shape
    1    1       1  8,8          86 x 87.5        86  rectangle
    2    1       2  97,8         200 x 87.5     87.5  rectangle
    3    1       3  300,8        92 x 87.5      87.5  rectangle
    4    2       1  8,98.5       187.5 x 200    87.5  outline 0,0 187.5,0 187.5,200 100,200 100,193.5 50,193.5 50,143.5 0,143.5
    5    2       2  198.5,98.5   200 x 200      90.5  outline 0,0 193.5,0 193.5,109.5 200,109.5 200,200 0,200
    6    2       3  401.5,208    90.5 x 90.5    40.5  outline 0,0 40.5,0 40.5,50 90.5,50 90.5,90.5 0,90.5
    7    3       2  108,301.5    189 x 190.5      39  outline 0,0 189,0 189,190.5 150,190.5 150,140.5 100,140.5 100,90.5 50,90.5 50,40.5 0,40.5
    8    3       3  300,301.5    200 x 200     190.5  outline 0,0 192,0 192,6.5 200,6.5 200,200 8,200 8,190.5 0,190.5
    9    3       4  503,308      189 x 193.5      39  outline 0,0 39,0 39,50 89,50 89,100 139,100 139,150 189,150 189,193.5 0,193.5
   10    4       2  308,504.5    90.5 x 187.5   90.5  rectangle
   11    4       3  401.5,504.5  200 x 187.5   187.5  rectangle
   12    4       4  604.5,504.5  87.5 x 187.5   87.5  rectangle
