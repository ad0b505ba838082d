Grid position     a tile's lower left corner at 109,301.5, repeating every 203 x 406 mm
Row starts        row 1 at -500, row 2 at -601.5, then repeating
First whole tile  none, since every tile is cut
Narrowest piece   39 mm (piece 7)
Tiles             0 whole, and 12 cut to make 12 pieces

Area             m²         mm²
Whole tiles    0.00        0.00
Cut pieces     0.27  265,726.50
Grout          0.01    7,129.50
Movement gaps  0.02   22,144.00
Obstacles      0.00        0.00
Room           0.30  295,000.00

Piece  Row  Column  Place         Size          Width  Shape
    1    1       2  -392,8        92 x 87.5      87.5  rectangle
    2    1       3  -297,8        200 x 87.5     87.5  rectangle
    3    1       4  -94,8         86 x 87.5        86  rectangle
    4    2       2  -492,208      90.5 x 90.5    40.5  outline 50,0 90.5,0 90.5,90.5 0,90.5 0,50 50,50
    5    2       3  -398.5,98.5   200 x 200      90.5  outline 6.5,0 200,0 200,200 0,200 0,109.5 6.5,109.5
    6    2       4  -195.5,98.5   187.5 x 200    87.5  outline 0,0 187.5,0 187.5,143.5 137.5,143.5 137.5,193.5 87.5,193.5 87.5,200 0,200
    7    3       1  -692,308      189 x 193.5      39  outline 150,0 189,0 189,193.5 0,193.5 0,150 50,150 50,100 100,100 100,50 150,50
    8    3       2  -500,301.5    200 x 200     190.5  outline 8,0 200,0 200,190.5 192,190.5 192,200 0,200 0,6.5 8,6.5
    9    3       3  -297,301.5    189 x 190.5      39  outline 0,0 189,0 189,40.5 139,40.5 139,90.5 89,90.5 89,140.5 39,140.5 39,190.5 0,190.5
   10    4       1  -692,504.5    87.5 x 187.5   87.5  rectangle
   11    4       2  -601.5,504.5  200 x 187.5   187.5  rectangle
   12    4       3  -398.5,504.5  90.5 x 187.5   90.5  rectangle
