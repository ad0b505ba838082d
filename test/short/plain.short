Grid position     a tile's lower left corner at 274.5,229, repeating every 303 x 303 mm
First whole tile  lower left corner at 274.5,229
Narrowest piece   218 mm (piece 1)
Tiles             270 whole, and 70 cut to make 70 pieces

Area              m²            mm²
Whole tiles    24.30  24,300,000.00
Cut pieces      4.96   4,955,672.00
Grout           0.57     568,584.00
Movement gaps   0.18     175,744.00
Obstacles       0.00           0.00
Room           30.00  30,000,000.00

Piece  Count   Row  Column  Place        Size         Width  Shape
    1      1     1       1  8,8          263.5 x 218    218  rectangle
    2     18     1    2-19  274.5,8      300 x 218      218  rectangle
   20      1     1      20  5728.5,8     263.5 x 218    218  rectangle
   21     15  2-16       1  8,229        263.5 x 300  263.5  rectangle
   22     15  2-16      20  5728.5,229   263.5 x 300  263.5  rectangle
   51      1    17       1  8,4774       263.5 x 218    218  rectangle
   52     18    17    2-19  274.5,4774   300 x 218      218  rectangle
   70      1    17      20  5728.5,4774  263.5 x 218    218  rectangle
