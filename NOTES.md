# Notes

## Open questions
None.

## Rules that must always hold
1. No other position of the grid, straight or staggered, has a wider narrowest piece than the one
   I'm given, and none that ties with it has a better list of cuts.
2. The same room always gives me the same layout, even when positions tie, and wherever I measure
   it from.
3. A notched tile counts as only as wide as its thinnest arm.
4. No tile enters a movement gap or an obstacle, or lies outside the room.
5. Tiles, grout, gaps and obstacles add up to the whole room, with nothing counted twice.
6. Every row lies just where my pattern puts it, with no drift from one repeat to the next.
7. Every cut piece is listed, with its true shape and place.
8. `--short` only folds the list, and loses nothing. Each piece of a run has the first one's shape,
   and lies just one tile and one joint from the one before it. The counts add up to the number of
   pieces on the `Tiles` line, and all that's above the list is the same as without `--short`.
9. A mistake in my file is refused, and never turned into a layout. That includes a line that would
   be silently lost in a comment.

## Other rules
### The plan
- `tile`, `joint` and `gap` have no defaults, and only `corner` and `obstacle` may be given twice.
- A length may have a 0 as its second decimal place, as in 1.50. A third place is refused even if
  it's 0, since 1.200 may mean 1200, and so is an exponent.
- The first odd line break is reported ahead of any other mistake, even one on an earlier line.
- An outline's last corner may repeat the first.
- An obstacle that's wholly outside the room is refused, as a likely typing mistake.
- Any `stagger` line brings the staggered rules for ties and the `Row starts` line, even `stagger 0`.
- A pattern is taken as it's written. Shifts may be equal, and `stagger 1/2 0 1/2` has four rows.
- A shift that's a length is limited by the pitch alone, even if that's over 1,000,000.
- Any number between 0 and 1 that's given as a shift gets the advice to write a fraction, even one
  like 0.25 that has too many decimals to be a length. That comes ahead of any other bad shift.
- A fraction needn't be in its lowest terms, may have leading zeros, and may round down to 0.

### The floor
- The floor may end inside a joint. A strip that's no wider than a joint, and lies where a joint
  falls, is counted as grout and gets no tile.
- A gap has square corners where it goes around an obstacle or an outside corner.
- An obstacle's gap goes all the way around it, even through a thin wall to the floor beyond. That
  only shows if `obstacle-gap` is more than `gap`.
- Floor that's in both an obstacle and a gap counts as obstacle. Any part of an obstacle that's
  beyond the walls isn't counted.

### Pieces
- A whole tile counts as being as wide as its shorter side, so no cut piece is wider than that.
- A neck's width is rounded down to 0.1 mm.
- Parts of a tile that only touch at a corner are separate pieces, and each has its own width. If
  they're joined elsewhere, the two notches that touch there make no neck.
- With `--short`, a piece's mirror image, or the piece turned around, is a different shape.
- In staggered rows, a run up a column goes by the columns' numbers. Equal pieces that lie one above
  the other aren't folded if their numbers differ.

### Ties
- The list of cuts has no entry for a neck, and takes no account of how many tiles are cut along a
  stretch. So ties don't go to the fewest cuts: rows that fit the room exactly may all be cut, to add
  3 mm to a piece that isn't the narrowest.
- A stretch's cut is in the list even if a joint that runs along the stretch hides it. The exception
  is a left-to-right stretch under staggered rows.
- A position that lays no tile is as good as whole tiles in a tie, and the plan is refused if it
  wins. With `tile 5 2`, `joint 3` and `gap 0`, a room of 3 by 2 mm is refused, though one piece
  would cover it.
