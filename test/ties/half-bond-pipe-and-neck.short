Grid position     a tile's lower left corner at 162.5,554, repeating every 303 x 606 mm
Row starts        row 1 at 162.5, row 2 at 11, then repeating
First whole tile  lower left corner at 11,251
Narrowest piece   5 mm (piece 5)
Tiles             110 whole, and 44 cut to make 44 pieces

Area              m²            mm²
Whole tiles     9.90   9,900,000.00
Cut pieces      2.16   2,157,116.00
Grout           0.24     243,832.00
Movement gaps   0.12     121,152.00
Obstacles       0.02      20,400.00
Room           12.44  12,442,500.00

Piece  Count  Row  Column  Place        Size         Width  Shape
    1      1    1       1  8,8          151.5 x 240  151.5  rectangle
    2      3    1     2-4  162.5,8      300 x 240      240  rectangle
    5      1    1       5  1071.5,8     300 x 240        5  outline 0,0 300,0 300,240 0,240; hole 170.5,5 170.5,41 206.5,41 206.5,5
    6      5    1    6-10  1374.5,8     300 x 240      240  rectangle
   11      1    1      11  2889.5,8     252.5 x 240    240  rectangle
   12      1    2      11  3041,251     101 x 300      101  rectangle
   13      1    3       1  8,554        151.5 x 300  151.5  rectangle
   14      1    3      11  2889.5,554   252.5 x 300  252.5  rectangle
   15      1    4       2  314,857      300 x 300      185  outline 0,0 300,0 300,185 278,185 278,300 0,300
   16      1    4       3  617,857      300 x 300      185  outline 0,0 300,0 300,300 91,300 91,185 0,185
   17      1    4      11  3041,857     101 x 300      101  rectangle
   18      1    5       1  8,1160       151.5 x 300  151.5  rectangle
   19      1    5       3  465.5,1160   300 x 300      184  outline 0,0 244.5,0 244.5,116 300,116 300,300 0,300
   20      1    5       4  768.5,1160   300 x 300      184  outline 57.5,0 300,0 300,300 0,300 0,116 57.5,116
   21      1    5      11  2889.5,1160  252.5 x 300  252.5  rectangle
   22      1    6      11  3041,1463    101 x 300      101  rectangle
   23      1    7       1  8,1766       151.5 x 300  151.5  rectangle
   24      1    7      11  2889.5,1766  252.5 x 300  252.5  rectangle
   25      1    8      11  3041,2069    101 x 300      101  rectangle
   26      1    9       1  8,2372       151.5 x 300  151.5  rectangle
   27      1    9      11  2889.5,2372  252.5 x 300  252.5  rectangle
   28      1   10      11  3041,2675    101 x 300      101  rectangle
   29      1   11       1  8,2978       151.5 x 300  151.5  rectangle
   30      1   11      11  2889.5,2978  252.5 x 300  252.5  rectangle
   31      1   12      11  3041,3281    101 x 300      101  rectangle
   32      1   13       1  8,3584       151.5 x 300  151.5  rectangle
   33      1   13      11  2889.5,3584  252.5 x 300  252.5  rectangle
   34     10   14    1-10  11,3887      300 x 55        55  rectangle
   44      1   14      11  3041,3887    101 x 55        55  rectangle
