// Folds the pieces that repeat along a row, or up a column, into the runs of the short cut list.
import ./grid { Grid }
import ./layout { Layout, Piece }
import ./region

type Direction = across | up

// The indexes of its pieces among the layout's, in order. A lone piece is a run of one.
pub type Run = List<Int>

// The runs, in the order of their first pieces.
pub fn of(layout: Layout) -> List<Run> {
  pieces = layout.pieces
  var runs = List<Run>()
  var latest = Map<(Direction, Int), Int>()  // The last run across each row, and up each column.
  for at, piece in pieces {
    direction = direction_for(pieces, at, layout.grid) else {
      runs.push([at])
      continue
    }

    line = (direction, if direction is :across { piece.row } else { piece.column })
    if latest.get(line) is some(open)
        and runs[open].last() is some(last)
        and follows(piece, pieces[last], direction, layout.grid) {
      runs[open].push(at)
    } else {
      latest[line] = runs.size
      runs.push([at])
    }
  }

  runs
}

// Which way a piece may be folded, if any. Runs across come first, and runs up get what's left.
fn direction_for(pieces: [Piece], at: Int, grid: Grid) -> Direction? {
  if shares_its_tile(pieces, at) { return none }
  if repeats_across(pieces, at, grid) or repeats_across(pieces, at + 1, grid) {
    :across
  } else {
    :up
  }
}

// Whether this piece is in a run across with the one that's listed before it.
fn repeats_across(pieces: [Piece], at: Int, grid: Grid) -> Bool {
  0 < at < pieces.size
    and not shares_its_tile(pieces, at - 1)
    and not shares_its_tile(pieces, at)
    and follows(pieces[at], pieces[at - 1], :across, grid)
}

// A layout lists the pieces of one tile together.
fn shares_its_tile(pieces: [Piece], at: Int) -> Bool {
  [at - 1, at + 1].any(beside => {
    pieces.get(beside) is some(other)
      and other.row == pieces[at].row
      and other.column == pieces[at].column
  })
}

// Whether the setter gets this piece by stepping off a tile and a joint from the one before. The
// same size isn't enough, since it may be notched differently, or lie elsewhere in its tile.
fn follows(piece: Piece, before: Piece, direction: Direction, grid: Grid) -> Bool {
  match direction {
    :across => piece.row == before.row
      and piece.column == before.column + 1
      and region.is_copy(piece.parts, before.parts, grid.columns.pitch(), 0)
    :up => piece.column == before.column
      and piece.row == before.row + 1
      and region.is_copy(piece.parts, before.parts, 0, grid.rows.pitch())
  }
}
