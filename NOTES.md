# Notes

## Open questions
- **Is the movement gap left around obstacles too?** The spec only says "along walls". A floor
  that's tight against a post can't expand either, so obstacles get the same gap, unless the file
  sets `obstacle-gap`.
- **Does a diagonal neck count as an arm?** Two notches at opposite corners of a tile can leave it
  hanging by a few millimeters, though both arms are wide. It would snap there, so the neck counts.
- **May the floor end inside a joint?** It may. A strip that's no wider than a joint, and lies where
  a joint falls, is counted as grout and gets no tile.
- **Should a position that lays no tile lose a tie?** It doesn't: it counts as being as good as whole
  tiles, and the plan is refused if it wins. That can only cost a layout if a joint is at least as
  wide as the tile's shorter side. With `tile 5 2`, `joint 3` and `gap 0`, a room of 3 by 2 mm is
  refused, though one piece would cover it. The alternative is to search on for a position that lays
  a tile, and to refuse only if that leaves a narrower piece.
- **Should ties go to the fewest slivers, or the fewest cuts?** Neither is counted. The columns are
  settled first, so beside a 5 mm piece that can't be avoided, the rows may leave 7 mm pieces along a
  whole wall to break a neck, where other columns would have broken it and left 92 mm. And rows that
  fit the room exactly may all be cut, to add 3 mm to a piece that isn't the narrowest.

## Rules that must always hold
1. No other position of the grid has a wider narrowest piece than the one I'm given.
2. The same room always gives me the same layout, even when positions tie, and wherever I measure
   it from.
3. A notched tile counts as only as wide as its thinnest arm.
4. No tile enters a movement gap or an obstacle, or lies outside the room.
5. Tiles, grout, gaps and obstacles add up to the whole room, with nothing counted twice.
6. Every cut piece is listed, with its true shape and place.
7. A mistake in my file is refused, and never turned into a layout.

## Other rules
- A whole tile counts as being as wide as its shorter side, so no cut piece is wider than that.
- Parts of a tile that only touch at a corner are separate pieces, and each has its own width.
- A neck's width is rounded down to 0.1 mm.
- A gap has square corners where it goes around an obstacle or an outside corner.
- An obstacle's gap goes all the way around it, even through a thin wall to the floor beyond. That
  only shows if `obstacle-gap` is more than `gap`.
- Two notches that touch at a corner, in a piece that's joined elsewhere, make no neck.
- Floor that's in both an obstacle and a gap counts as obstacle. Any part of an obstacle that's
  beyond the walls isn't counted.
- A length may have a 0 as its second decimal place, as in 1.50. A third place is refused even if
  it's 0, since 1.200 may mean 1200, and so is an exponent.
- `tile`, `joint` and `gap` must each be given once. They have no defaults.
- An outline is refused if its walls slant, cross, touch or double back. Its last corner may repeat
  the first.
- An obstacle that's wholly outside the room is refused, as a likely typing mistake.
- A plan is refused if the best position would lay no tile at all.
