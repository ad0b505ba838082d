Grid position     a tile's lower left corner at 251.3,208.5, repeating every 300 x 300 mm
First whole tile  lower left corner at -348.7,-391.5
Narrowest piece   88 mm (piece 8)
Tiles             7 whole, and 13 cut to make 13 pieces

Area             m²           mm²
Whole tiles    0.62    619,543.75
Cut pieces     0.54    539,113.00
Grout          0.02     20,841.25
Movement gaps  0.03     30,702.00
Obstacles      0.05     50,400.00
Room           1.26  1,260,600.00

Piece  Row  Column  Place         Size           Width  Shape
    1    1       1  -494,-391.5   142.8 x 297.5  142.8  rectangle
    2    1       5  551.3,-391.5  142.7 x 297.5  142.7  rectangle
    3    2       1  -494,-91.5    142.8 x 297.5  142.8  rectangle
    4    2       4  251.3,-91.5   297.5 x 297.5  185.5  outline 0,0 297.5,0 297.5,185.5 292.7,185.5 292.7,265.5 222.7,265.5 222.7,297.5 0,297.5
    5    2       5  551.3,-91.5   142.7 x 185.5  142.7  rectangle
    6    3       1  -494,208.5    142.8 x 297.5  142.8  rectangle
    7    3       4  251.3,208.5   297.5 x 297.5    100  outline 0,0 222.7,0 222.7,197.5 297.5,197.5 297.5,297.5 0,297.5
    8    3       5  551.3,306     142.7 x 200       88  outline 54.7,0 142.7,0 142.7,200 0,200 0,100 54.7,100
    9    4       1  -494,508.5    142.8 x 136      136  rectangle
   10    4       2  -348.7,508.5  297.5 x 136      136  rectangle
   11    4       3  -48.7,508.5   297.5 x 136      136  rectangle
   12    4       4  251.3,508.5   297.5 x 136      136  rectangle
   13    4       5  551.3,508.5   142.7 x 136      136  rectangle
