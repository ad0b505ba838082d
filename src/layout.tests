import random
import ./jobs
import ./model { Cell, Job }
import ./outline
import ./printout
import ./rect { Point }
import ./report
import ./room { Room }
import ./shapes { box, plain_plan, plan_of }

fn boxes(layout: Layout) -> List<Rect> { layout.pieces.map(piece => region.bounds(piece.parts)) }

test "a room that the tiles fit exactly has no pieces" {
  layout = Layout.best_for(Plan { ..plain_plan(36, 24), joint: 2, wall_gap: 1 })
  expect (layout.whole_count, layout.first_whole, layout.pieces.size) == (6, box(1, 1, 11, 11), 0)
  expect layout.areas
    == Areas { whole_tiles: 600, cut_pieces: 0, grout: 148, gaps: 116, obstacles: 0 }
}

test "the pieces are listed row by row" {
  layout = Layout.best_for(plain_plan(24, 20))
  expect boxes(layout)
    == [box(0, 0, 7, 10), box(17, 0, 24, 10), box(0, 10, 7, 20), box(17, 10, 24, 20)]
  expect layout.pieces.map(piece => (piece.row, piece.column)) == [(1, 1), (1, 3), (2, 1), (2, 3)]
}

test "a partition cuts one tile into two pieces" {
  layout = Layout.best_for(Plan { ..plain_plan(10, 10), obstacles: [box(4, 0, 5, 10)] })
  expect boxes(layout) == [box(0, 0, 4, 10), box(5, 0, 10, 10)]
  expect layout.pieces.map(piece => (piece.column, piece.width)) == [(1, 4), (1, 5)]
  expect layout.first_whole is none
}

test "a floor that would get no tile is refused" {
  expect Layout.best_for(Plan { ..plain_plan(10, 40), wall_gap: 5 }) fails NothingToTile {}
  expect Layout.best_for(Plan {
    ..plain_plan(9, 9),
    obstacles: [box(0, 0, 9, 9)],
  }) fails NothingToTile {}

  expect Layout.best_for(Plan { ..plain_plan(2, 40), joint: 3 }) fails NothingToTile {}
}

// The chimney is in the middle of its wall, so the best layout ties with its mirror image.
test "a room with a chimney gets the same pieces from any origin" {
  x = each(0, 2000)
  layout = Layout.best_for(Plan {
    ..plan_of([(x, 0), (x + 13_000, 0), (x + 13_000, 12_190), (x, 12_190)]),
    obstacles: [box(x + 5000, 0, x + 8000, 3000)],
    tile_width: 6000,
    tile_height: 6000,
    joint: 30,
    wall_gap: 80,
    obstacle_gap: 80,
  })

  expect boxes(layout).map(piece => piece.width()) == [1970, 6000, 4810, 1970, 6000, 4810]
}

test "a room of one tile that could lie in a joint is laid from any origin" {
  at = each(0..5)
  room = plan_of([(at, at), (at + 2, at), (at + 2, at + 2), (at, at + 2)])
  layout = Layout.best_for(Plan { ..room, tile_width: 2, tile_height: 2, joint: 3 })
  expect layout.first_whole == box(at, at, at + 2, at + 2)
}

fn plan_for(job: Job) -> Plan {
  Plan {
    room: Room.from_corners(job.corners),
    obstacles: job.obstacles,
    tile_width: job.tile.0,
    tile_height: job.tile.1,
    joint: job.joint,
    wall_gap: job.wall_gap,
    obstacle_gap: job.obstacle_gap,
    shifts: job.shifts.map(shift => shift),
  }
}

test "a floor that's a little wider than a joint gets a tile" {
  layout = Layout.best_for(Plan { ..plain_plan(4, 4), joint: 3 })
  expect boxes(layout) == [box(0, 0, 4, 4)]
}

// Checks that the search would measure each position as the model does, and returns the widths.
fn checked_widths(job: Job, floor_cells: [Cell]) -> Map<Cell, Int> {
  plan = plan_for(job)
  spans = shapes.spans(Floor.of(plan).tileable, min(job.tile.0, job.tile.1))
  widths = job.narrowest_by_start(floor_cells)
  for (x, y), narrowest in widths {
    expect width.narrowest_cut(spans, grid_at(plan, x, y)) == narrowest
  }

  widths
}

fn check_against_model(job: Job) {
  floor_cells = job.cells(:tileable)
  start = job.best_start(floor_cells, checked_widths(job, floor_cells))
  if job.pieces(floor_cells, start).is_empty() {
    expect Layout.best_for(plan_for(job)) fails NothingToTile {}
    return
  }

  check_laid_at(start, Layout.best_for(plan_for(job)), job, floor_cells)
}

fn check_laid_at(start: Cell, layout: Layout, job: Job, floor_cells: [Cell]) {
  laid = job.pieces(floor_cells, start)
  tile_area = job.tile.0 * job.tile.1
  cut = laid.filter(piece => piece.size < tile_area)
  expect (layout.grid.columns.offset, layout.grid.rows.offset) == start
  expect layout.whole_count == laid.size - cut.size
  expect layout.pieces
      .map(piece => (model.enclosed(outline.loops(piece.parts)), piece.width))
      .sorted()
    == cut.map(piece => (piece, model.width_of(piece)))
  expect layout.areas == Areas {
    whole_tiles: (laid.size - cut.size) * tile_area,
    cut_pieces: cut.sum(piece => piece.size),
    grout: floor_cells.size - laid.sum(piece => piece.size),
    gaps: job.cells(:gap).size,
    obstacles: job.cells(:obstacle).size,
  }
}

test "the position, the pieces and the areas are the model's" (seed: u64) {
  set_time_limit(120s)
  check_against_model(jobs.with_bays(seed))
}

test "a room with a neck is laid as the model lays it" (seed: u64) {
  set_time_limit(120s)
  check_against_model(jobs.with_neck(seed))
}

test "a room with alcoves on any side of it and of 0, 0 is laid as the model lays it" (seed: u64) {
  set_time_limit(120s)
  check_against_model(jobs.with_alcoves(seed))
}

test "staggered rows are laid and printed as the model does it, at any position" (seed: u64) {
  var rng = random.new(seed)
  job = jobs.staggered(rng.next())
  floor_cells = job.cells(:tileable)
  if floor_cells.is_empty() { return }

  plan = plan_for(job)
  (x, y) = (rng.below(job.repeat().0), rng.below(job.repeat().1))
  layout = lay(Floor.of(plan), grid_at(plan, x, y))
  check_laid_at((x, y), layout, job, floor_cells)
  printout.check(report.text(layout), job, (x, y))
}

test "the short list is folded as the model does it, at any position" (seed: u64) {
  set_time_limit(120s)
  var rng = random.new(seed)
  var job = if rng.chance(0.5) {
    jobs.with_colonnade(rng.next())
  } else {
    jobs.with_alcoves(rng.next())
  }

  if rng.chance(0.5) { job.shifts = jobs.random_shifts(job, edit rng) }
  if job.cells(:tileable).is_empty() { return }

  plan = plan_for(job)
  (x, y) = (rng.below(job.repeat().0), rng.below(job.repeat().1))
  layout = lay(Floor.of(plan), grid_at(plan, x, y))
  full = report.text(layout)
  printout.check(full, job, (x, y))
  printout.check_short(report.text(layout, is_short: true), full, job, (x, y))
}

test "a staggered room is measured at each position, and laid, as the model does it" (seed: u64) {
  set_time_limit(120s)
  check_against_model(jobs.staggered(seed))
}

fn moved(rect: Rect, x: Int, y: Int) -> Rect {
  box(rect.left + x, rect.bottom + y, rect.right + x, rect.top + y)
}

// What a setter would lay, with every place measured from x, y. It's none if the job is refused.
fn seen_from(job: Job, x: Int, y: Int) -> (Rect?, Areas, List<(Int, Int, List<Rect>)>)? {
  layout = Layout.best_for(plan_for(job)) catch NothingToTile(_) { return none }
  pieces = layout.pieces.map(piece => {
    (piece.row, piece.column, region.strips(piece.parts).map(strip => moved(strip, -x, -y)))
  })

  (layout.first_whole.map(tile => moved(tile, -x, -y)), layout.areas, pieces)
}

// This doesn't use the model, which would share a mistake in the rule for ties.
test "a room gets the same layout however it's written down" (seed: u64) {
  var rng = random.new(seed)
  var job = Job { ..jobs.with_alcoves(seed), joint: rng.between(0, 9) }
  if each(false, true) { job.shifts = jobs.random_shifts(job, edit rng) }
  (x, y) = (rng.between(-1000, 1000), rng.between(-1000, 1000))
  first = rng.below(job.corners.size)
  var corners = (job.corners[first..] + job.corners[..first]).map(corner => Point {
    x: corner.x + x,
    y: corner.y + y,
  })

  if rng.chance(0.5) { corners.reverse() }
  var obstacles = job.obstacles.map(post => moved(post, x, y))
  rng.shuffle(edit obstacles)
  expect seen_from(Job { ..job, corners, obstacles }, x, y) == seen_from(job, 0, 0)
}
