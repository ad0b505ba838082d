Grid position     a tile's lower left corner at 251,197, repeating every 303 x 303 mm
First whole tile  lower left corner at 251,197
Narrowest piece   5 mm (piece 24)
Tiles             105 whole, and 49 cut to make 49 pieces

Area              m²            mm²
Whole tiles     9.45   9,450,000.00
Cut pieces      2.61   2,612,336.00
Grout           0.24     238,612.00
Movement gaps   0.12     121,152.00
Obstacles       0.02      20,400.00
Room           12.44  12,442,500.00

Piece  Count   Row  Column  Place      Size       Width  Shape
    1      1     1       1  8,8        240 x 186    186  rectangle
    2     12     1    2-13  251,8      300 x 186    186  rectangle
   14      1     1      14  3887,8     55 x 186      55  rectangle
   15      3   2-4       1  8,197      240 x 300    240  rectangle
   16      9  2-10      14  3887,197   55 x 300      55  rectangle
   18      1     3       4  857,500    300 x 300     92  outline 0,0 300,0 300,92 185,92 185,208 300,208 300,300 0,300
   19      1     3       5  1160,500   300 x 300    184  outline 0,0 300,0 300,300 116,300 116,210 0,210
   22      1     4       5  1160,803   300 x 300    184  outline 116,0 300,0 300,300 0,300 0,23 116,23
   24      1     5       1  8,1106     240 x 300      5  outline 0,0 240,0 240,300 0,300; hole 5,136 5,172 41,172 41,136
   26      5  6-10       1  8,1409     240 x 300    240  rectangle
   36      1    11       1  8,2924     240 x 218    218  rectangle
   37     12    11    2-13  251,2924   300 x 218    218  rectangle
   49      1    11      14  3887,2924  55 x 218      55  rectangle
