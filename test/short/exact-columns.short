Grid position     a tile's lower left corner at 9,51, repeating every 302 x 302 mm
First whole tile  lower left corner at -595,-251
Narrowest piece   242 mm (piece 1)
Tiles             8 whole, and 8 cut to make 8 pieces

Area             m²           mm²
Whole tiles    0.72    720,000.00
Cut pieces     0.58    580,800.00
Grout          0.01     13,740.00
Movement gaps  0.02     23,060.00
Obstacles      0.00          0.00
Room           1.34  1,337,600.00

Piece  Count  Row  Column  Place      Size       Width  Shape
    1      4    1     1-4  -595,-495  300 x 242    242  rectangle
    5      4    4     1-4  -595,353   300 x 242    242  rectangle
