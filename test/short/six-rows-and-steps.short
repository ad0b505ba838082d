Grid position     a tile's lower left corner at 449.5,413, repeating every 453 x 918 mm
Row starts        row 1 at 147.5, row 2 at 374, row 3 at 223, row 4 at 449.5, row 5 at 72, row 6 at 298.5, then repeating
First whole tile  lower left corner at 374,107
Narrowest piece   5 mm (piece 7)
Tiles             11 whole, and 18 cut to make 18 pieces

Area             m²           mm²
Whole tiles    0.74    742,500.00
Cut pieces     0.60    598,072.00
Grout          0.04     35,028.00
Movement gaps  0.04     40,000.00
Obstacles      0.00        400.00
Room           1.42  1,416,000.00

Piece  Count  Row  Column  Place       Size         Width  Shape
    1      1    1       1  8,8         136.5 x 96      96  rectangle
    2      2    1     2-3  147.5,8     450 x 96        96  rectangle
    4      1    1       4  1053.5,8    438.5 x 96      96  rectangle
    5      1    2       1  8,107       363 x 150      150  rectangle
    6      1    2       4  1280,107    212 x 150      150  rectangle
    7      1    3       1  8,260       212 x 150        5  outline 0,0 212,0 212,150 41,150 41,132 5,132 5,150 0,150
    8      1    3       4  1129,260    363 x 150      150  rectangle
    9      1    4       1  8,413       438.5 x 150      5  outline 0,0 5,0 5,15 41,15 41,0 438.5,0 438.5,150 0,150
   10      1    4       4  1355.5,413  136.5 x 150  136.5  rectangle
   11      1    5       1  8,566       61 x 150        61  rectangle
   12      1    5       5  1431,566    61 x 150        61  rectangle
   13      1    6       1  8,719       287.5 x 150    150  rectangle
   14      1    6       4  1204.5,719  287.5 x 150     33  outline 0,0 287.5,0 287.5,33 247.5,33 247.5,73 207.5,73 207.5,113 167.5,113 167.5,150 0,150
   15      1    7       1  8,872       136.5 x 80      80  rectangle
   16      2    7     2-3  147.5,872   450 x 80        80  rectangle
   18      1    7       4  1053.5,872  278.5 x 80      40  outline 0,0 278.5,0 278.5,40 238.5,40 238.5,80 0,80
