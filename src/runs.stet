// Folds the pieces that repeat along a row, or up a column, into the runs of the short cut list.
import ./grid { Grid }
import ./layout { Layout, Piece }
import ./region { is_moved }

part proofs/runs

type Direction = across | up

// The indexes of its pieces among the layout's, in order. A lone piece is a run of one.
pub type Run = List<Int>

// Whether a piece is this many columns, or rows, on from the first, and has just the cells that the
// first would have if it were moved by that many tiles and joints.
spec fn is_stepped_off(
  piece: Piece,
  first: Piece,
  steps: Int,
  direction: Direction,
  grid: Grid,
) -> Bool {
  opaque
  (columns, rows) = if direction is :across { (steps, 0) } else { (0, steps) }
  right = columns * (grid.columns.tile + grid.columns.joint)
  up = rows * (grid.rows.tile + grid.rows.joint)
  piece.column == first.column + columns
    and piece.row == first.row + rows
    and is_moved(piece.parts, first.parts, right, up)
}

// Whether each of the run's pieces is found by stepping off from its first, in this direction.
spec fn goes(run: [Int], direction: Direction, layout: Layout) -> Bool {
  opaque
  run.size > 0 and (every at in run { 0 <= at < layout.pieces.size }) and every steps, at in run {
    is_stepped_off(layout.pieces[at], layout.pieces[run[0]], steps, direction, layout.grid)
  }
}

// The runs, in the order of their first pieces.
pub fn of(layout: Layout) -> List<Run> {
  // The counts add up to the number of pieces, and no piece is left out or cut twice.
  claim result.sum(run => run.size) == layout.pieces.size
  claim every piece in 0..layout.pieces.size {
    result.sum(run => run.count(at => at == piece)) == 1
  }

  // Stepping off from a run's first piece never gives a wrong shape or place.
  claim every run in result { goes(run, :across, layout) or goes(run, :up, layout) }

  pieces = layout.pieces
  var runs = List<Run>()
  var latest = Map<(Direction, Int), Int>()  // The last run across each row, and up each column.
  for at, piece in pieces {
    invariant runs.sum(run => run.size) == at
    invariant every index: Int {
      runs.sum(run => run.count(member => member == index)) == Int(0 <= index < at)
    }

    // Each run goes one way or the other, and one that may still grow goes the way of its key.
    invariant every run in runs { goes(run, :across, layout) or goes(run, :up, layout) }
    invariant every key, open in latest {
      0 <= open < runs.size and goes(runs[open], key.0, layout)
    }

    // No run has two keys, so none can turn a corner.
    invariant every key, open in latest {
      every other_key, other in latest {
        if other == open { other_key == key }
      }
    }

    proof one_piece_goes_either_way(at, layout)
    direction = direction_for(pieces, at, layout.grid) else {
      runs.push([at])
      continue
    }

    line = (direction, if direction is :across { piece.row } else { piece.column })
    if latest.get(line) is some(open)
        and follows(piece, pieces[runs[open][0]], runs[open].size, direction, layout.grid) {
      proof one_more_step(runs[open], at, direction, layout)
      runs[open].push(at)
    } else {
      latest[line] = runs.size
      runs.push([at])
    }
  }

  runs
}

// Which way a piece may be folded, if any. Runs across come first, and runs up get what's left.
fn direction_for(pieces: [Piece], at: Int, grid: Grid) -> Direction? {
  if shares_its_tile(pieces, at) { return none }
  if repeats_across(pieces, at, grid) or repeats_across(pieces, at + 1, grid) {
    :across
  } else {
    :up
  }
}

// Whether this piece is in a run across with the one that's listed before it.
fn repeats_across(pieces: [Piece], at: Int, grid: Grid) -> Bool {
  0 < at < pieces.size
    and not shares_its_tile(pieces, at - 1)
    and not shares_its_tile(pieces, at)
    and follows(pieces[at], pieces[at - 1], 1, :across, grid)
}

// A layout lists the pieces of one tile together.
fn shares_its_tile(pieces: [Piece], at: Int) -> Bool {
  [at - 1, at + 1].any(beside => {
    pieces.get(beside) is some(other)
      and other.row == pieces[at].row
      and other.column == pieces[at].column
  })
}

// Whether the setter gets this piece by stepping off that many tiles and joints from the first. The
// same size isn't enough, since it may be notched differently, or lie elsewhere in its tile.
fn follows(piece: Piece, first: Piece, steps: Int, direction: Direction, grid: Grid) -> Bool {
  claim if result { is_stepped_off(piece, first, steps, direction, grid) }

  match direction {
    :across => piece.row == first.row
      and piece.column == first.column + steps
      and region.is_copy(piece.parts, first.parts, steps * grid.columns.pitch(), 0)
    :up => piece.column == first.column
      and piece.row == first.row + steps
      and region.is_copy(piece.parts, first.parts, 0, steps * grid.rows.pitch())
  }
}
