Grid position     a tile's lower left corner at 6.5,263, repeating every 303 x 309 mm
Row starts        row 1 at 309.5, row 2 at 107.5, row 3 at 208.5, then repeating
First whole tile  none, since every tile is cut
Narrowest piece   4 mm (piece 1)
Tiles             0 whole, and 10 cut to make 10 pieces

Area             m²         mm²
Whole tiles    0.00        0.00
Cut pieces     0.13  126,376.50
Grout          0.01    5,238.50
Movement gaps  0.02   16,160.00
Obstacles      0.00      225.00
Room           0.15  148,000.00

Piece  Row  Column  Place      Size         Width  Shape
    1    1       1  8,8        264 x 46         4  outline 0,0 264,0 264,46 35,46 35,44 4,44 4,46 0,46
    2    2       1  8,57       96.5 x 100       4  outline 0,0 4,0 4,26 35,26 35,0 96.5,0 96.5,100 0,100
    3    2       2  107.5,57   164.5 x 100    100  rectangle
    4    3       1  8,160      197.5 x 100     22  outline 0,0 197.5,0 197.5,100 80,100 80,62 40,62 40,22 0,22
    5    3       2  208.5,160  183.5 x 100     22  outline 0,0 103.5,0 103.5,38 143.5,38 143.5,78 183.5,78 183.5,100 0,100
    6    4       1  128,263    178.5 x 100     39  outline 0,0 178.5,0 178.5,100 80,100 80,79 40,79 40,39 0,39
    7    4       2  309.5,263  162.5 x 100     45  outline 0,0 82.5,0 82.5,15 122.5,15 122.5,55 162.5,55 162.5,100 0,100
    8    5       2  208,366    199.5 x 100    100  rectangle
    9    5       3  410.5,366  61.5 x 100    61.5  rectangle
   10    6       2  208.5,469  263.5 x 23      23  rectangle
