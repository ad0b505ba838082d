import ./plan { Plan }
import ./rect { Rect }
import ./shapes { box, plain_plan }

// The runs in a room with tiles of 10 by 10.
fn runs_in(width: Int, height: Int, obstacles: [Rect], shifts: [Int] = []) -> List<Run> {
  of(Layout.best_for(Plan {
    ..plain_plan(width, height),
    obstacles,
    shifts: shifts.map(shift => shift),
  }))
}

test "a room with no cuts has no runs" { expect runs_in(20, 20, []) == [] }

test "a plain room has a run along each wall, and four lone corners" {
  expect runs_in(34, 34, []) == [[0], [1, 2], [3], [4, 6], [5, 7], [8], [9, 10], [11]]
}

test "rows are folded before columns" {
  notches =
    [(0, 0), (10, 0), (0, 10), (10, 10), (0, 20), (0, 30)].map(((x, y)) => box(x, y, x + 1, y + 1))
  expect runs_in(20, 40, notches) == [[0, 1], [2, 3], [4, 5]]
}

test "a room of two cut tiles each way has equal pieces that are less than a step apart" {
  expect runs_in(14, 14, []) == [[0], [1], [2], [3]]
}

test "a run doesn't leap over a missing tile" {
  expect runs_in(50, 6, [box(20, 0, 30, 6)]) == [[0, 1], [2, 3]]
  expect runs_in(6, 50, [box(0, 20, 6, 30)]) == [[0, 1], [2, 3]]
}

test "the pieces of a tile that's cut into several are never folded" {
  expect runs_in(10, 20, [box(4, 0, 6, 20)]) == [[0], [1], [2], [3]]
  expect runs_in(10, 30, [box(4, 0, 6, 10), box(4, 10, 10, 30)]) == [[0], [1], [2, 3]]
  expect runs_in(30, 10, [box(4, 0, 10, 10), box(14, 0, 16, 10), box(20, 0, 26, 10)])
    == [[0], [1], [2], [3]]
}

test "equal cuts on the two sides of a partition aren't a step apart, so they're folded upward" {
  expect runs_in(20, 20, [box(8, 0, 12, 20)]) == [[0, 2], [1, 3]]
}

test "pieces of one size are only folded if they're notched alike" {
  expect runs_in(30, 10, [box(0, 0, 1, 1), box(10, 0, 11, 1), box(29, 0, 30, 1)]) == [[0, 1], [2]]
}

test "staggered rows are folded upward if their pieces lie one above the other" {
  expect runs_in(6, 30, [], shifts: [1]) == [[0, 1, 2]]
}

test "but not if the same cut is shifted sideways" {
  obstacles: List<Rect> = [box(0, 0, 1, 10), box(8, 10, 9, 20)]
  layout = Layout.best_for(Plan { ..plain_plan(9, 20), obstacles, shifts: [9] })
  expect layout.pieces.map(piece => (piece.row, piece.column, region.bounds(piece.parts)))
    == [(1, 1, box(1, 0, 9, 10)), (2, 1, box(0, 10, 8, 20))]
  expect of(layout) == [[0], [1]]
}
