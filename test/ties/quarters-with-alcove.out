Grid position     a tile's lower left corner at 224.8,617, repeating every 303 x 1212 mm
Row starts        row 1 at 300.5, row 2 at 73.3, row 3 at 149, row 4 at 224.8, then repeating
First whole tile  lower left corner at 73.3,11
Narrowest piece   26 mm (piece 31)
Tiles             129 whole, and 50 cut to make 50 pieces

Area              m²            mm²
Whole tiles    11.61  11,610,000.00
Cut pieces      2.40   2,401,818.00
Grout           0.29     285,885.00
Movement gaps   0.14     136,224.00
Obstacles       0.05      45,225.00
Room           14.48  14,479,152.00

Piece  Row  Column  Place        Size         Width  Shape
    1    1       9  2655,-52     66.5 x 60       60  rectangle
    2    1      10  2724.5,-52   300 x 60        60  rectangle
    3    1      11  3027.5,-52   300 x 60        60  rectangle
    4    1      12  3330.5,-52   88.5 x 60       60  rectangle
    5    2       1  8,11         62.3 x 300    62.3  rectangle
    6    2      14  3709.3,11    290.7 x 300  290.7  rectangle
    7    3       1  8,314        138 x 300      138  rectangle
    8    3      14  3785,314     215 x 300      215  rectangle
    9    4       1  8,617        213.8 x 300  213.8  rectangle
   10    4      14  3860.8,617   139.2 x 300  139.2  rectangle
   11    5       1  8,920        289.5 x 300  289.5  rectangle
   12    5      14  3936.5,920   63.5 x 300    63.5  rectangle
   13    6       1  8,1223       62.3 x 300    62.3  rectangle
   14    6       5  982.3,1223   300 x 300      222  outline 0,0 300,0 300,222 269.7,222 269.7,300 0,300
   15    6       6  1285.3,1223  300 x 300    167.3  outline 0,0 300,0 300,300 132.7,300 132.7,222 0,222
   16    6      14  3709.3,1223  290.7 x 300  290.7  rectangle
   17    7       1  8,1526       138 x 300      138  rectangle
   18    7       5  1058,1526    300 x 300      194  outline 0,0 194,0 194,85 300,85 300,300 0,300
   19    7       6  1361,1526    300 x 300      215  outline 57,0 300,0 300,300 0,300 0,85 57,85
   20    7      14  3785,1526    215 x 300      215  rectangle
   21    8       1  8,1829       213.8 x 300  213.8  rectangle
   22    8       3  527.8,1829   300 x 300     62.2  outline 0,0 300,0 300,300 228.2,300 228.2,189 62.2,189 62.2,300 0,300
   23    8      14  3860.8,1829  139.2 x 300  139.2  rectangle
   24    9       1  8,2132       289.5 x 300  289.5  rectangle
   25    9       2  300.5,2132   300 x 300      248  outline 0,0 289.5,0 289.5,52 300,52 300,300 0,300
   26    9       3  603.5,2132   300 x 300    147.5  outline 152.5,0 300,0 300,300 0,300 0,52 152.5,52
   27    9      14  3936.5,2132  63.5 x 300    63.5  rectangle
   28   10       1  8,2435       62.3 x 300    62.3  rectangle
   29   10      14  3709.3,2435  290.7 x 300  290.7  rectangle
   30   11       1  8,2738       138 x 300      138  rectangle
   31   11      14  3785,2738    215 x 300       26  outline 0,0 215,0 215,300 0,300; hole 158,81 158,112 189,112 189,81
   32   12       1  8,3041       213.8 x 300  213.8  rectangle
   33   12      14  3860.8,3041  139.2 x 300  139.2  rectangle
   34   13       1  8,3344       289.5 x 300  289.5  rectangle
   35   13       6  1512.5,3344  300 x 300      102  outline 0,0 300,0 300,102 263.5,102 263.5,300 0,300
   36   13       7  1815.5,3344  300 x 102      102  rectangle
   37   13       8  2118.5,3344  300 x 102      102  rectangle
   38   13       9  2421.5,3344  300 x 102      102  rectangle
   39   13      10  2724.5,3344  300 x 102      102  rectangle
   40   13      11  3027.5,3344  300 x 102      102  rectangle
   41   13      12  3330.5,3344  300 x 102      102  rectangle
   42   13      13  3633.5,3344  300 x 102      102  rectangle
   43   13      14  3936.5,3344  63.5 x 102    63.5  rectangle
   44   14       1  8,3647       62.3 x 129    62.3  rectangle
   45   14       2  73.3,3647    300 x 129      129  rectangle
   46   14       3  376.3,3647   300 x 129      129  rectangle
   47   14       4  679.3,3647   300 x 129      129  rectangle
   48   14       5  982.3,3647   300 x 129      129  rectangle
   49   14       6  1285.3,3647  300 x 129      129  rectangle
   50   14       7  1588.3,3647  187.7 x 129    129  rectangle
