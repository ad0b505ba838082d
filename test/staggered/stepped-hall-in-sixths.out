Grid position     a tile's lower left corner at 124.4,558, repeating every 152 x 612 mm
Row starts        row 1 at 124.4, row 2 at 149.7, row 3 at 23, row 4 at 48.4, row 5 at 73.7, row 6 at 99, then repeating
First whole tile  lower left corner at 175,150
Narrowest piece   15 mm (piece 6)
Tiles             1 whole, and 14 cut to make 14 pieces

Area             m²         mm²
Whole tiles    0.02   15,000.00
Cut pieces     0.09   92,320.00
Grout          0.00    3,536.00
Movement gaps  0.01   14,144.00
Obstacles      0.00        0.00
Room           0.13  125,000.00

Piece  Row  Column  Place      Size         Width  Shape
    1    1       1  8,8        114.4 x 38      38  rectangle
    2    1       2  124.4,8    150 x 38        38  rectangle
    3    1       3  276.4,8    15.6 x 38     15.6  rectangle
    4    2       1  8,48       139.7 x 100     69  outline 0,0 139.7,0 139.7,100 50,100 50,94 25,94 25,69 0,69
    5    2       2  149.7,48   150 x 100       40  outline 0,0 142.3,0 142.3,60 150,60 150,100 0,100
    6    2       3  301.7,108  40.3 x 40       15  outline 0,0 15.3,0 15.3,25 40.3,25 40.3,40 0,40
    7    3       2  58,150     115 x 100       15  outline 0,0 115,0 115,100 100,100 100,92 75,92 75,67 50,67 50,42 25,42 25,17 0,17
    8    3       4  327,150    115 x 100       15  outline 0,0 15,0 15,8 40,8 40,33 65,33 65,58 90,58 90,83 115,83 115,100 0,100
    9    4       2  158,252    40.4 x 40       15  outline 0,0 40.4,0 40.4,40 25,40 25,15 0,15
   10    4       3  200.4,252  150 x 100       40  outline 0,0 150,0 150,100 7.6,100 7.6,40 0,40
   11    4       4  352.4,252  139.6 x 100     69  outline 0,0 89.6,0 89.6,6 114.6,6 114.6,31 139.6,31 139.6,100 0,100
   12    5       2  208,354    15.7 x 38     15.7  rectangle
   13    5       3  225.7,354  150 x 38        38  rectangle
   14    5       4  377.7,354  114.3 x 38      38  rectangle
