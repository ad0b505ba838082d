import ./floor { Floor }
import ./shapes { Hole, box, plain_plan, punched }

// The best grid's offsets, and the width of its narrowest piece.
fn searched(plan: Plan) -> (Int, Int, Int) {
  floor = width.spans(Floor.of(plan).tileable, min(plan.tile_width, plan.tile_height))
  best = best_grid(plan, floor)
  (best.columns.offset, best.rows.offset, narrowest_cut(floor, best))
}

test "a room that the tiles fit exactly needs no cuts" {
  expect searched(Plan { ..plain_plan(38, 26), joint: 2, wall_gap: 2 }) == (2, 2, 10)
}

test "a sliver is shared out with one whole tile" {
  expect searched(plain_plan(32, 24)) == (6, 7, 6)
}

test "of two equal positions, the smaller offset wins" {
  expect searched(plain_plan(31, 23)) == (5, 6, 5)
}

test "a narrow piece that can't be avoided doesn't excuse others" {
  expect searched(Plan { ..plain_plan(46, 34), obstacles: [box(2, 17, 8, 27)] }) == (8, 7, 2)
}

type SmallSide = Int where 1 <= it <= 7
type SmallJoint = Int where 0 <= it <= 3

test "it picks what trying every position in order would" (
  holes: List<Hole>,
  tile_width: SmallSide,
  tile_height: SmallSide,
  joint: SmallJoint,
) {
  plan = Plan { ..plain_plan(10, 10), tile_width, tile_height, joint }
  floor = width.spans(punched(holes), min(tile_width, tile_height))
  var grids = List<Grid>()
  for column in slides(floor, :across, tile_width, joint) {
    for row in slides(floor, :up, tile_height, joint) {
      grids.push(Grid { columns: column.axis, rows: row.axis })
    }
  }

  widest = grids.map(grid => narrowest_cut(floor, grid)).max()
  expect grids.first_where(grid => narrowest_cut(floor, grid) == widest) == best_grid(plan, floor)
}

test "a pattern's best position isn't the best straight one" {
  plan = plain_plan(31, 20)
  expect searched(plan) == (5, 0, 5)
  expect searched(Plan { ..plan, shifts: [5] }) == (3, 0, 3)
}

test "a floor of one row gets the earliest row of the pattern, and then the least start" {
  expect searched(Plan { ..plain_plan(31, 10), shifts: [3, 7] }) == (5, 0, 5)
}

test "a later row of the pattern comes lowest if that leaves a wider piece" {
  expect searched(Plan { ..plain_plan(30, 20), shifts: [1, 1] }) == (9, 20, 10)
}

type Share = Int where 0 <= it <= 9
type Shares = List<Share> where 1 <= it.size <= 5

test "no position that a staggered search jumps over is better" (
  holes: List<Hole>,
  tile_width: SmallSide,
  tile_height: SmallSide,
  joint: SmallJoint,
  shares: Shares,
) {
  (pitch, repeat) = (tile_width + joint, (shares.size + 1) * (tile_height + joint))
  plan = Plan {
    ..plain_plan(10, 10),
    tile_width,
    tile_height,
    joint,
    shifts: shares.map(share => share * pitch / 10),
  }

  floor = width.spans(punched(holes), min(tile_width, tile_height))
  var suspects = List.filled(pitch, 0)
  for y in 0..repeat {
    widest = List.filled_by(pitch, x => narrowest_cut(floor, grid_at(plan, x, y))).max()
    expect widest_at(plan, floor, y, 0, edit suspects).map(grid => narrowest_cut(floor, grid))
      == widest
  }
}
