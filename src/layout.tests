import ./shapes { box, plain_plan }

fn boxes(layout: Layout) -> List<Rect> { layout.pieces.map(piece => region.bounds(piece.parts)) }

test "a room that the tiles fit exactly has no pieces" {
  layout = Layout.best_for(Plan { ..plain_plan(36, 24), joint: 2, wall_gap: 1 })
  expect (layout.whole_count, layout.first_whole, layout.pieces) == (6, box(1, 1, 11, 11), [])
  expect layout.areas
    == Areas { whole_tiles: 600, cut_pieces: 0, grout: 148, gaps: 116, obstacles: 0 }
}

test "the pieces are listed row by row" {
  layout = Layout.best_for(plain_plan(24, 20))
  expect boxes(layout)
    == [box(0, 0, 7, 10), box(17, 0, 24, 10), box(0, 10, 7, 20), box(17, 10, 24, 20)]
  expect layout.pieces.map(piece => (piece.row, piece.column)) == [(1, 1), (1, 3), (2, 1), (2, 3)]
}

test "a partition cuts one tile into two pieces" {
  layout = Layout.best_for(Plan { ..plain_plan(10, 10), obstacles: [box(4, 0, 5, 10)] })
  expect boxes(layout) == [box(0, 0, 4, 10), box(5, 0, 10, 10)]
  expect layout.pieces.map(piece => (piece.column, piece.width)) == [(1, 4), (1, 5)]
  expect layout.first_whole is none
}

test "a floor that would get no tile is refused" {
  expect Layout.best_for(Plan { ..plain_plan(10, 40), wall_gap: 5 }) fails NothingToTile {}
  expect Layout.best_for(Plan {
    ..plain_plan(9, 9),
    obstacles: [box(0, 0, 9, 9)],
  }) fails NothingToTile {}

  expect Layout.best_for(Plan { ..plain_plan(2, 40), joint: 3 }) fails NothingToTile {}
}
