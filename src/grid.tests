import ./shapes { box }

// Its tiles are at -12 to -2, 1 to 11, 14 to 24 and so on.
const axis = Axis { tile: 10, joint: 3, offset: 1 }

test "the shortest cut is at one end or the other" {
  expect axis.shortest_cut(1, 37) == 10
  expect axis.shortest_cut(-4, 37) == 2
  expect axis.shortest_cut(4, 28) == 1
  expect axis.shortest_cut(3, 7) == 4
}

test "an end that falls in a joint cuts nothing" {
  expect axis.shortest_cut(-2, 27) == 10
  expect axis.shortest_cut(11, 14) is none
}

test "a stretch has a first tile unless it's empty or lies in a joint" {
  expect axis.first_between(-3, 30) == -1 and axis.first_between(11, 15) == 1
  expect axis.first_between(11, 14) is none and axis.first_between(5, 5) is none
}

test "only a stretch of one tile is unbroken" {
  expect axis.tile_over(1, 11) == 0 and axis.tile_over(-5, -3) == -1
  expect axis.tile_over(0, 5) is none and axis.tile_over(5, 15) is none
}

test "the grout is all that no tile covers" {
  grid = Grid { columns: axis, rows: Axis { tile: 4, joint: 3, offset: 0 } }
  expect grid.tile(-1, 2) == box(-12, 14, -2, 18)
  expect grid.grout_in(grid.tile(-1, 2)) == 0
  expect grid.grout_in(box(-4, -1, 15, 9)) == 19 * 10 - (2 + 10 + 1) * (4 + 2)
}

// Its rows are at -7 to -3, 0 to 4, 7 to 11 and so on.
const staggered = Grid {
  columns: axis,
  rows: Axis { tile: 4, joint: 3, offset: 0 },
  shifts: [4, 9],
}

test "each shift is from the pattern's first row, in every repeat above and below" {
  repeat = each(-1_000_000, -1, 0, 1, 1_000_000)
  expect [0, 1, 2].map(pattern_row => staggered.tile(0, 3 * repeat + pattern_row).left)
    == [1, 5, 10]
}

test "each staggered row has its own grout" {
  expect staggered.grout_in(box(0, -4, 12, 9)) == 12 * 13 - (9 * 1 + 10 * 4 + 9 * 2)
}
