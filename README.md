# tile-layout

Positions a tile grid in a room so that the narrowest cut piece is as wide as possible, and lists
the shape and place of every cut piece. It searches every position, in steps of 0.1 mm.

    stet build                        # writes tmp/main
    tmp/main examples/cloakroom.txt   # or give it the plan on standard input

It exits with 1 for a mistake in the plan, 2 for a wrong option or a file that can't be read, and 3
if its output can't be written.

## The plan

Lengths are in millimeters, with at most one decimal place, up to 1,000,000. X runs to the right
and Y runs up, from any origin. Anything after a `#` is a comment.

| Line | Meaning |
|-|-|
| `tile WIDTH HEIGHT` | The tile's size along X and Y. Swap them to try it the other way. |
| `joint WIDTH` | The grout between tiles. It may be 0. |
| `gap WIDTH` | The movement gap along the walls. It may be 0. |
| `corner X Y` | One for each corner, in order around the room, either way. |
| `obstacle X Y WIDTH HEIGHT` | Any number, each from its lower left corner. Overlap them to make other shapes. |
| `obstacle-gap WIDTH` | The gap around obstacles. If it's left out, it's the same as `gap`. |

## The layout

[examples/cloakroom.txt](examples/cloakroom.txt) gives [this](examples/cloakroom.out), in part:

    Grid position     a tile's lower left corner at 236,188, repeating every 403 x 403 mm
    First whole tile  lower left corner at 236,188
    Narrowest piece   177 mm (piece 1)
    Tiles             6 whole, and 17 cut to make 17 pieces

    Piece  Row  Column  Place     Size       Width  Shape
        1    1       1  8,8       225 x 177    177  rectangle
        7    2       4  1042,188  400 x 400    284  outline 0,0 400,0 400,400 116,400 116,284 0,284

- **Place** and **Size** are the lower left corner and the size of the rectangle around a piece. The
  corners of an **outline**, and of any **hole**, are measured from that place. Rows count from the
  bottom, and columns from the left.
- **Width** is the piece's thinnest arm, or the diagonal neck between two notches if that's less.
- A table of areas shows how tiles, grout, gaps and obstacles add up to the room.

**Ties.** Among positions with the same narrowest piece, it prefers the best columns. It takes the
shortest cut in each different left-to-right stretch of floor, and makes the shortest of those as
long as it can, then the next, and so on. If that ties too, the smaller X wins. Then it chooses the
rows in the same way. So one sliver that can't be avoided doesn't excuse others along the walls.

An ordinary room takes well under a second. Slabs of 3 m, among obstacles that nearly touch at their
corners, can take 10 seconds.

## How sure it is

**Proved, for every input:**
- By the search's measure of the narrowest piece, no position within one repeat of the grid beats
  the one that's laid. That this measure matches the real pieces at every position is only tested.
- Between any two edges, the shortest length of tile that the search finds is the true shortest.
- No cut piece enters an obstacle or a gap. The floor that's left to tile is just the room's inside,
  less those. Finding the walls and the inside from the corners is only tested.
- When a tile is fitted, it's left whole only if there's floor under all of it. Otherwise its pieces
  cover just the floor that's under it. That every tile is visited and counted is only tested.

**Checked on every run,** before anything is printed:
- Tiles, grout, gaps and obstacles add up exactly to the area of the room.
- The narrowest piece that was really cut is as wide as the search expected.

**Only tested:** the width of a notched piece, the rule for ties, the outlines, reading the plan and
printing the layout. The first three, and the areas, are compared on random small rooms with a
separate model, which cuts the tiles one cell at a time at every position.
