# tile-layout

This command tells a tile setter where to start the tiles in a room, so as to avoid slivers. A
*sliver* is a thin cut piece, which looks bad and snaps easily. The command searches every position
of the grid, in steps of 0.1 mm, for the one whose narrowest piece is widest. Then it lists the shape
and place of every cut piece. The rows may be straight or staggered.

## A first example

You describe the job in a *plan*, such as [examples/closet.txt](examples/closet.txt):

    # A closet, with a boxed-in pipe in one corner. Lengths are in millimeters.
    tile 300 300
    joint 3
    gap 8
    corner 0 0
    corner 940 0
    corner 940 619
    corner 0 619
    obstacle 0 519 100 100

Build the program, and give it the plan:

    stet build
    tmp/main examples/closet.txt

It prints this layout:

    Grid position     a tile's lower left corner at 218.5,5, repeating every 303 x 303 mm
    First whole tile  lower left corner at 218.5,308
    Narrowest piece   107.5 mm (piece 4)
    Tiles             2 whole, and 6 cut to make 6 pieces

    Area             m²         mm²
    Whole tiles    0.18  180,000.00
    Cut pieces     0.36  356,555.00
    Grout          0.01   10,617.00
    Movement gaps  0.02   24,688.00
    Obstacles      0.01   10,000.00
    Room           0.58  581,860.00

    Piece  Row  Column  Place      Size         Width  Shape
        1    1       1  8,8        207.5 x 297  207.5  rectangle
        2    1       2  218.5,8    300 x 297      297  rectangle
        3    1       3  521.5,8    300 x 297      297  rectangle
        4    1       4  824.5,8    107.5 x 297  107.5  rectangle
        5    2       1  8,308      207.5 x 300  107.5  outline 0,0 207.5,0 207.5,300 100,300 100,203 0,203
        6    2       4  824.5,308  107.5 x 300  107.5  rectangle

Starting with a whole tile at the left wall would have left a sliver of 15 mm at the right.

If you name no file, or name `-`, it reads the plan from standard input. It exits with 1 for a
mistake in the plan, 2 for a wrong option or a file that can't be read, and 3 if its output can't be
written. If a pipe's reader goes away, it stops quietly with 141.

## The plan

Lengths are in millimeters, with at most one decimal place, up to 1,000,000. X runs to the right
and Y runs up, from any origin. Anything after a `#` is a comment.

A line ends with a line feed, a carriage return and line feed, or the file's end. Any other carriage
return is refused, even in a comment, and so is a vertical tab, a form feed, U+0085, U+2028 or U+2029.
Since the last line needs no line feed, a file that's cut short can't always be noticed.

| Line | Meaning |
|-|-|
| `tile WIDTH HEIGHT` | This is the tile's size along X and Y. Swap them to try it the other way. |
| `joint WIDTH` | This is the grout between tiles. It may be 0. |
| `gap WIDTH` | This is the movement gap, which is left bare along the walls. It may be 0. |
| `corner X Y` | Give one for each corner, in order around the room, either way. Each wall has to be horizontal or vertical. |
| `obstacle X Y WIDTH HEIGHT` | Give any number, each from its lower left corner. Overlap them to make other shapes. |
| `obstacle-gap WIDTH` | This is the gap around obstacles. If it's left out, it's the same as `gap`. |
| `stagger SHIFT ...` | Give one to five shifts for [staggered rows](#staggered-rows). If it's left out, the rows are straight. |

## The layout

- **Grid position** gives the corner of one tile, and the others repeat from there. It's measured
  from the plan's own origin, as is the **First whole tile**, which is the one to lay first.
- **Place** and **Size** are the lower left corner and the size of the rectangle around a piece. The
  corners of an **outline**, and of any **hole**, are measured from that place. Rows count from the
  bottom, and columns from the left.
- **Width** is the piece's thinnest arm, or a *neck* if that's less. A neck is the diagonal way from
  the corner of one notch to the corner of another.
- The table of areas shows how tiles, grout, gaps and obstacles add up to the room.

[examples/cloakroom.txt](examples/cloakroom.txt) is a larger plan, with an alcove and a post, and
it gives [this layout](examples/cloakroom.out).

## The short cut list

`--short`, before or after the file or with standard input, folds each run of equal pieces into one
line. It changes nothing above the list. [A plain room of 6 by 5 m](test/short/plain.txt) has 70
pieces, which fold into [eight lines](test/short/plain.short). They begin:

    Piece  Count   Row  Column  Place        Size         Width  Shape
        1      1     1       1  8,8          263.5 x 218    218  rectangle
        2     18     1    2-19  274.5,8      300 x 218      218  rectangle
       20      1     1      20  5728.5,8     263.5 x 218    218  rectangle
       21     15  2-16       1  8,229        263.5 x 300  263.5  rectangle

- Two or more equal pieces in neighboring columns of one row make a run, as long as it goes. Of the
  pieces that are left, those in neighboring rows of one column make runs likewise.
- A run's line has its **Count** and its range of rows or columns. The rest is its first piece's,
  including the number, which orders the lines. Step off the others from that place, a tile and a
  joint at a time.
- Pieces are only folded if stepping off gives their true shape and place. So two of the same size
  stay apart if they're notched differently, or don't lie a tile and a joint from each other, like
  equal cuts on the two sides of a post, or across a floor that's two cut tiles wide.
- The pieces of a tile that's cut into several are never folded.

## Staggered rows

A `stagger` line makes a pattern of two to six rows, which repeats up and down. Its first row is
unshifted, and each shift says how far the next row up lies to the right of that *first* row. So
`stagger 1/2` is half bond, `stagger 1/3 2/3` climbs in thirds, and `stagger 1/3` alternates.

The pitch is the tile's width plus one joint. A shift is a length from 0 to less than the pitch, or a
fraction `A/B` of the pitch, with 0 < A < B <= 100, which is rounded down to 0.1 mm. A length over
0 and under 1 mm is refused, since `stagger 0.5` is likely to mean `stagger 1/2`.

The whole pattern slides across one pitch and up one whole repeat, so any of its rows may come
lowest. [examples/hall.txt](examples/hall.txt) has `tile 1200 200` and `stagger 1/3 2/3`, and gives
[this](examples/hall.out), in part:

    Grid position     a tile's lower left corner at 248.5,553, repeating every 1203 x 609 mm
    Row starts        row 1 at 248.5, row 2 at 649.5, row 3 at 1050.5, then repeating
    First whole tile  lower left corner at 649.5,147
    Narrowest piece   136 mm (piece 1)

- **Grid position** gives a tile in the pattern's first row, and the size of the pattern's repeat.
- **Row starts** go up from the floor's lowest row, for one repeat. Each is the X of that row's first
  left edge of a tile at or right of the floor's left edge, which is the least X of all the floor
  that's left to tile.
- In each row, column 1 is the first tile that reaches past the floor's left edge.

## Ties

Many positions may have the same narrowest piece, as when a pipe by a wall leaves one sliver that
can't be avoided. That mustn't excuse other slivers, so the other cuts are compared too.

A *stretch* is an unbroken line of floor from one edge to the next, either from left to right or
from bottom to top. Stretches that have the same two ends count as one, however far apart they lie,
so a plain rectangular room has one each way.

A position's *list of cuts* has the shortest length of tile along each stretch. A stretch with no
tile on it counts as a whole tile, and under staggered rows, a left-to-right stretch is only cut by
the rows that really cross it. The best list has the longest shortest cut, then the longest next
one, and so on.

Each of these rules only decides if those before it tie:
1. The best list of cuts wins, with the stretches of both directions in one list.
2. If the rows are straight, the best columns win. They have the best list for the left-to-right
   stretches alone, and then the tile that starts soonest at or after the floor's left edge.
3. The best rows win. They're chosen in the same two ways, by the bottom-to-top stretches and the
   floor's bottom edge. For straight rows, that leaves one position.
4. The position wins that has the earliest row of the pattern as row 1.
5. The position wins that has the smallest start for row 1.

## How long it takes

An ordinary room takes well under a second, straight or staggered. A wall that slants has to be
drawn in small steps, which takes longer. These times are for a hall with two walls at 45 degrees,
each 4 m long, whichever way they slant:

| Steps | Tile | Straight | Staggered, in up to six rows |
|-|-|-|-|
| 10 mm | up to 1200 mm | under 1 s | under 1 s |
| 3 mm | up to 1200 mm, or slabs of 3 m | up to 3 s | up to 5 s |
| 1 mm | 1200 mm | about 3 s | about 15 s |

It's slowest if a single slab covers two such walls that face each other. With 700 to 1,000 steps in
each, that takes about 10 s straight and 30 s staggered, and more steps take far longer.
Each 40 million tiles add a second or two, and 1,600 posts take about 20.

## How sure it is

The proofs start from the numbers that were read from the plan, and stop at the layout and the runs
that are handed to the printer. They treat the floor as cells of 0.1 mm by 0.1 mm. Most are claims on
`Layout.best_for` in src/layout.stet, and their lemmas are in src/proofs.

**These are proved for every plan, straight or staggered:**
- No position of the grid or pattern, in steps of 0.1 mm, would leave a wider narrowest piece than
  the one that's laid. Another position may still have fewer slivers or fewer cuts.
- No row drifts. Every tile, whole or cut, is an exact number of repeats from where the grid
  position and its row's shift put it.
- A piece's width is the shortest way through it: straight across, straight up, or through a
  diagonal neck.
- No tile enters a gap or an obstacle, or lies outside the room. That covers the whole tiles, the
  first whole tile and the cut pieces.
- The rest of the room is covered by tiles and joints, and none of them overlap. A joint may lie
  along the edge of a gap, so the tiles can stop up to one joint short of it.
- Each whole tile is counted once. A tile is only cut if it doesn't fit whole, and each of its pieces
  is one connected part of the floor that's under it, with none left out.
- The areas of whole tiles, cut pieces, grout, gaps and obstacles are each exact, and together they
  count every cell inside the walls once.
- Each piece is in exactly one of the short list's runs, counting a lone piece as a run of one, and
  the runs' counts add up to the number of pieces.
- Stepping off from a run's first piece, a tile and a joint at a time, gives the exact shape and
  place of each of the others, in the next column or the next row.
- A room's corners are accepted just when they make at least four walls, each horizontal or
  vertical, that meet only their neighbors and don't double back.
- A plan is only refused for having no floor to tile if some position would lay no tile at all. That
  can't happen if the floor that's left to tile has a square that's wider than a joint. A narrower
  floor may be refused even though another position would tile it.
- Laying out a plan ends, and doesn't overflow or crash, unless it fails the check of the areas below
  or runs out of memory. How long it takes isn't proved.

**These are checked for each layout,** before anything is printed:
- The five areas add up to the area that's worked out from the corners alone. That this check always
  passes is only tested.
- The narrowest piece is as wide as the search expected. This check is proved always to pass.
- Each edge of a piece's outline starts where the one before it ends. That they always do is only
  tested.

**The rest is only tested:**
- The plan is read correctly. That includes turning a fraction into a shift, and refusing its other
  mistakes, such as a line break that a comment would hide.
- A tie goes by the rules above, so no position that ties has a better list of cuts. The origin and
  the order of the corners and obstacles have no part in it. The compiler does check that no clock or
  random number is used.
- The pieces are in order, and have the right row and column numbers. The first whole tile is the
  leftmost in the lowest row that has one.
- The row starts are right.
- `--short` folds the right pieces: runs go as far as they can, rows come before columns, and a
  tile's several pieces stay apart. Its lines are in order, and nothing above the list changes.
- All that's printed is right, including each piece's place, size and outline.
- Reading, folding and printing don't crash.

Random small rooms are compared with a separate model, which cuts the tiles one cell at a time at
every position. They have alcoves in any wall, negative corners, diagonal necks, pipes and staggered
rows. Some are written to a file and run through the command, and every word that it prints is
checked, with and without `--short`. In larger rooms, crowded so that many positions tie, the choice
is compared with a ranking of every position.

## Working on it

`stet test --scripts` runs the tests, and `stet prove` proves the claims. [NOTES.md](NOTES.md) has the
rules that must always hold, and the finer ones that this page leaves out.

A plan goes through these modules of src, in order:
1. plan_file.stet reads it.
2. floor.stet takes out the gaps and obstacles, which leaves the region that's *tileable*.
3. search.stet finds the best position. It measures the floor by its *spans*, which are the ways
   through it from edge to edge (width.stet), and rules out *traps*, which are blocks of positions
   that leave too narrow a piece (traps.stet). ties.stet has the rules for ties.
4. layout.stet lays the tiles there, and cuts the pieces.
5. report.stet prints the layout, with runs.stet folding the short list.

The scripts in test run the built program. In test's folders, each NAME.txt is a plan, NAME.out is
its layout, and NAME.short is its layout with `--short`. The rooms that test ties are in test/ties,
and test/steps.sh and test/slanted.sh time rooms with stepped walls.

Those scripts' limits are loose, so as to pass on a slow machine. The staggered search's innermost
step, `Ends.loses_for`, is proved not to allocate, and a test in src/search.tests counts the bytes
that its loop takes. To see a small change in speed, compare two builds with
`stet profile OLD NEW -- PLAN`.
