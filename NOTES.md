# Notes

## Open questions
- **Is the movement gap left around obstacles too?** The spec only says "along walls". A floor
  that's tight against a post can't expand either, so obstacles get the same gap, unless the file
  sets `obstacle-gap`.
- **Does a diagonal neck count as an arm?** Two notches at opposite corners of a tile can leave it
  hanging by a few millimeters, though both arms are wide. It would snap there, so the neck counts.
- **May the floor end inside a joint?** It may. A strip that's no wider than a joint, and lies where
  a joint falls, is counted as grout and gets no tile.

## Rules that must always hold
1. No other position of the grid has a wider narrowest piece than the one I'm given.
2. The same room always gives me the same layout, even when positions tie.
3. A notched tile counts as only as wide as its thinnest arm.
4. No tile enters a movement gap or an obstacle, or lies outside the room.
5. Tiles, grout, gaps and obstacles add up to the whole room, with nothing counted twice.
6. Every cut piece is listed, with its true shape and place.
7. A mistake in my file is refused, and never turned into a layout.
