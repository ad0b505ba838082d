import ./floor { Floor }
import ./shapes { Hole, SmallGrid, box, plain_plan, punched }

// The best grid's offsets, and the width of its narrowest piece.
fn searched(plan: Plan) -> (Int, Int, Int) {
  floor = shapes.spans(Floor.of(plan).tileable, min(plan.tile_width, plan.tile_height))
  best = best_grid(plan, floor)
  (best.columns.offset, best.rows.offset, narrowest_cut(floor, best))
}

test "a room that the tiles fit exactly needs no cuts" {
  expect searched(Plan { ..plain_plan(38, 26), joint: 2, wall_gap: 2 }) == (2, 2, 10)
}

test "a sliver is shared out with one whole tile" {
  expect searched(plain_plan(32, 24)) == (6, 7, 6)
}

test "of two equal positions, the smaller offset wins" {
  expect searched(plain_plan(31, 23)) == (5, 6, 5)
}

test "a narrow piece that can't be avoided doesn't excuse others" {
  expect searched(Plan { ..plain_plan(46, 34), obstacles: [box(2, 17, 8, 27)] }) == (8, 7, 2)
}

test "a pattern's best position isn't the best straight one" {
  plan = plain_plan(31, 20)
  expect searched(plan) == (5, 0, 5)
  expect searched(Plan { ..plan, shifts: [5] }) == (3, 0, 3)
}

test "a floor of one row gets the earliest row of the pattern, and then the least start" {
  expect searched(Plan { ..plain_plan(31, 10), shifts: [3, 7] }) == (5, 0, 5)
}

test "a later row of the pattern comes lowest if that leaves a wider piece" {
  expect searched(Plan { ..plain_plan(30, 20), shifts: [1, 1] }) == (9, 20, 10)
}

// README.md's rules, in order, as a key that's greatest for the position that wins.
fn rank(floor: [Span], grid: Grid) -> (Int, List<Int>, Int, List<Int>, Int, Int) {
  var across = Map<(Int, Int), Int>(), up = Map<(Int, Int), Int>()
  for span in floor {
    Rect { left, bottom, right, top } = span.box()
    if span is :up(_) {
      up[(bottom, top)] = grid.rows.shortest_cut(bottom, top) else grid.rows.tile
    } else if span is :across(_) {
      cut = if grid.is_staggered() {
        span.cut_width(grid)
      } else {
        grid.columns.shortest_cut(left, right)
      }

      edit shortest = across.get_or_insert((left, right), grid.columns.tile)
      shortest = min(shortest, cut else shortest)
    }
  }

  (columns, rows) = (across.values().sorted(), up.values().sorted())
  left = floor.map(span => span.box().left).min() else 0
  bottom = floor.map(span => span.box().bottom).min() else 0
  row_1 = grid.rows.first_after(bottom)
  (x, y) = (grid.columns_in(row_1).start_from(left), grid.rows.start_from(bottom))
  narrowest = narrowest_cut(floor, grid)
  if grid.is_staggered() {
    (narrowest, rows, -y, columns, -grid.place_in_pattern(row_1), -x)
  } else {
    (narrowest, columns, -x, rows, -y, 0)
  }
}

fn check_against_every_position(plan: Plan, floor: [Span]) {
  origin = grid_at(plan, 0, 0)
  var grids = List<Grid>()
  for y in 0..origin.repeat_height() {
    for x in 0..origin.columns.pitch() { grids.push(grid_at(plan, x, y)) }
  }

  expect grids.max_by(grid => rank(floor, grid)) == best_grid(plan, floor)
}

test "it picks what ranking every position would" (holes: List<Hole>, small: SmallGrid) {
  plan = Plan { ..small.plan(), shifts: each([], small.plan().shifts) }
  check_against_every_position(plan, shapes.spans(punched(holes), min(small.width, small.height)))
}
