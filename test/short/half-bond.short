Grid position     a tile's lower left corner at 194.7,551.5, repeating every 603 x 606 mm
Row starts        row 1 at 194.7, row 2 at 496.2, then repeating
First whole tile  lower left corner at 496.2,248.5
Narrowest piece   183.7 mm (piece 1)
Tiles             8 whole, and 16 cut to make 16 pieces

Area             m²           mm²
Whole tiles    1.44  1,440,000.00
Cut pieces     1.86  1,859,175.00
Grout          0.04     43,881.00
Movement gaps  0.07     66,944.00
Obstacles      0.00          0.00
Room           3.41  3,410,000.00

Piece  Count  Row  Column  Place         Size           Width  Shape
    1      1    1       1  8,8           183.7 x 237.5  183.7  rectangle
    2      4    1     2-5  194.7,8       600 x 237.5    237.5  rectangle
    6      1    1       6  2606.7,8      485.3 x 237.5  237.5  rectangle
    7      1    2       1  8,248.5       485.2 x 300      300  rectangle
    8      1    2       6  2908.2,248.5  183.8 x 300    183.8  rectangle
    9      1    3       1  8,551.5       183.7 x 300    183.7  rectangle
   10      1    3       6  2606.7,551.5  485.3 x 300      300  rectangle
   11      1    4       1  8,854.5       485.2 x 237.5  237.5  rectangle
   12      4    4     2-5  496.2,854.5   600 x 237.5    237.5  rectangle
   16      1    4       6  2908.2,854.5  183.8 x 237.5  183.8  rectangle
