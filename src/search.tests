import random
import sim
import ./floor { Floor }
import ./region
import ./shapes { Hole, SmallGrid, box, plain_plan, punched }

// The best grid's offsets, and the width of its narrowest piece.
fn searched(plan: Plan) -> (Int, Int, Int) {
  Choice { grid, narrowest, .. } = best_position(plan, Floor.of(plan).tileable)
  (grid.columns.offset, grid.rows.offset, narrowest)
}

test "a room that the tiles fit exactly needs no cuts" {
  expect searched(Plan { ..plain_plan(38, 26), joint: 2, wall_gap: 2 }) == (2, 2, 10)
}

test "a sliver is shared out with one whole tile" {
  expect searched(plain_plan(32, 24)) == (6, 7, 6)
}

// Moving the room gives the losing position the smaller offsets.
test "of two equal positions, the one whose tile starts sooner after the floor's edge wins" {
  expect searched(plain_plan(31, 23)) == (5, 6, 5)
  expect searched(shapes.plan_of([(4, 3), (35, 3), (35, 26), (4, 26)])) == (9, 9, 5)
}

test "a narrow piece that can't be avoided doesn't excuse others" {
  expect searched(Plan { ..plain_plan(46, 34), obstacles: [box(2, 17, 8, 27)] }) == (8, 7, 2)
}

test "a pattern's best position isn't the best straight one" {
  plan = plain_plan(31, 20)
  expect searched(plan) == (5, 0, 5)
  expect searched(Plan { ..plan, shifts: [5] }) == (3, 0, 3)
}

test "a floor of one row gets the earliest row of the pattern, and then the least start" {
  expect searched(Plan { ..plain_plan(31, 10), shifts: [3, 7] }) == (5, 0, 5)
}

test "a later row of the pattern comes lowest if that leaves a wider piece" {
  expect searched(Plan { ..plain_plan(30, 20), shifts: [1, 1] }) == (9, 20, 10)
}

// README.md's rules, in order, as a key that's greatest for the position that wins. It's kept apart
// from the ranks in the code that it checks.
data Rank {
  narrowest: Int,
  all_cuts: List<Int>,
  straight_column_cuts: List<Int>,  // This and the next are the same for all staggered positions.
  straight_column_earliness: Int,
  row_cuts: List<Int>,
  row_earliness: Int,
  pattern_row_earliness: Int,
  row_1_start_earliness: Int,
}

Rank is Ordered

fn rank(spans: [Span], grid: Grid) -> Rank {
  var across = Map<(Int, Int), Int>(), up = Map<(Int, Int), Int>()
  for span in spans {
    Rect { left, bottom, right, top } = span.box()
    if span is :up(_) {
      up[(bottom, top)] = grid.rows.shortest_cut(bottom, top) else grid.rows.tile
    } else if span is :across(_) {
      cut = if grid.is_staggered() {
        span.cut_width(grid)
      } else {
        grid.columns.shortest_cut(left, right)
      }

      edit shortest = across.get_or_insert((left, right), grid.columns.tile)
      shortest = min(shortest, cut else shortest)
    }
  }

  (columns, rows) = (across.values().sorted(), up.values().sorted())
  left = spans.map(span => span.box().left).min() else 0
  bottom = spans.map(span => span.box().bottom).min() else 0
  row_1 = grid.rows.first_after(bottom)
  (x, y) = (grid.columns_in(row_1).start_from(left), grid.rows.start_from(bottom))
  Rank {
    narrowest: narrowest_cut(spans, grid),
    all_cuts: (columns + rows).sorted(),
    straight_column_cuts: if grid.is_staggered() { [] } else { columns },
    straight_column_earliness: if grid.is_staggered() { 0 } else { -x },
    row_cuts: rows,
    row_earliness: -y,
    pattern_row_earliness: -grid.pattern_row_of(row_1),
    row_1_start_earliness: -x,
  }
}

// Every span that could be the shortest way through a piece, whichever necks the search skips. No
// piece is wider than a whole tile.
fn spans_for(plan: Plan, tileable: [Rect]) -> List<Span> {
  shapes.spans(tileable, min(plan.tile_width, plan.tile_height))
}

fn check_against_every_position(plan: Plan, tileable: [Rect]) {
  spans = spans_for(plan, tileable)
  origin = grid_at(plan, 0, 0)
  var grids = List<Grid>()
  for y in 0..origin.repeat_height() {
    for x in 0..origin.repeat_width() { grids.push(grid_at(plan, x, y)) }
  }

  expect grids.max_by(grid => rank(spans, grid)) == best_position(plan, tileable).grid
}

test "it picks what ranking every position would" (holes: List<Hole>, small: SmallGrid) {
  plan = Plan { ..small.plan(), shifts: each([], small.plan().shifts) }
  check_against_every_position(plan, punched(holes))
}

// A floor of a few tiles each way. A pipe by a wall leaves a narrow piece that can't be avoided, so
// many positions tie. Posts that nearly touch need a joint between them, going either way, and so
// may the steps of a slanted corner. That makes the rows and the columns depend on each other.
fn crowded(seed: u64) -> (Plan, List<Rect>) {
  var rng = random.new(seed)
  (right, top) = (rng.between(20, 70), rng.between(20, 70))
  (x, y) = (rng.below(right), rng.below(top))
  var posts: List<Rect> = [if rng.chance(0.5) { box(3, y, 5, y + 2) } else { box(x, 3, x + 2, 5) }]
  for _ in 0..rng.between(1, 2) {
    (left, bottom) = (rng.between(4, right - 13), rng.between(4, top - 13))
    post = box(left, bottom, left + 4, bottom + 4)
    posts.extend([post, box(post.right + 1, post.top + 1, post.right + 5, post.top + 5)])
  }

  (steps, across, up) = (rng.between(-8, 8), rng.between(1, 4), rng.between(1, 4))
  for step in 0..steps {
    posts.push(box(0, top - (steps - step) * up, (step + 1) * across, top))
  }

  var tileable: List<Rect> = [box(0, 0, right, top)]
  for post in posts { tileable = region.without(tileable, post) }
  (tile_width, tile_height, joint) = (rng.between(6, 24), rng.between(6, 24), rng.between(0, 3))
  (Plan { ..plain_plan(right, top), tile_width, tile_height, joint }, tileable)
}

test "in a crowded room, no position that ties has a better list of cuts" (seed: u64) {
  set_time_limit(120s)
  var rng = random.new(seed)
  (plan, tileable) = crowded(rng.next())
  count = each(0, rng.between(1, 5))
  shifts = List.filled_by(count, _ => rng.below(grid_at(plan, 0, 0).repeat_width()))
  check_against_every_position(Plan { ..plan, shifts: shifts.map(shift => shift) }, tileable)
}

// Whichever position wins, neither direction may be favored.
test "a straight room's cuts are just as good with X and Y swapped" (seed: u64) {
  (plan, tileable) = crowded(seed)
  swapped = Plan { ..plan, tile_width: plan.tile_height, tile_height: plan.tile_width }
  expect best_cuts(plan, tileable) == best_cuts(swapped, tileable.map(rect => rect.transposed()))
}

fn best_cuts(plan: Plan, tileable: [Rect]) -> List<Int> {
  rank(spans_for(plan, tileable), best_position(plan, tileable).grid).all_cuts
}

test "the ends tell just when columns win, and skip none that do" (seed: u64) {
  var rng = random.new(seed)
  (straight, tileable) = crowded(rng.next())
  pitch = grid_at(straight, 0, 0).repeat_width()
  plan = Plan { ..straight, shifts: List.filled_by(rng.between(1, 5), _ => rng.below(pitch)) }
  across = stretches(region.strips(tileable))
  y = rng.below(grid_at(plan, 0, 0).repeat_height())
  lists = List.filled_by(pitch, x => staggered_cuts(grid_at(plan, x, y), across))
  to_beat = lists[rng.below(pitch)].first_items(rng.between(0, across.size + 5))
  wins = lists.map(list => list.first_items(to_beat.size) > to_beat)
  ends = Ends.of(across, grid_at(plan, 0, y))
  var counted = IndexSet.below(across.size)
  for x in 0..pitch {
    distance = ends.loses_for(x, to_beat, edit counted)
    expect ends.loses_for(x, to_beat, edit counted) == distance
    expect (distance is none) == wins[x]
    expect not wins[x..min(x + (distance else 0), pitch)].has(true)
  }
}

// The lists are 5, 7, 9 and 5, 7, 10.
test "columns that only equal their target win if the rows' last cut is longer" {
  expect target_for_columns([5, 7, 9], [5, 10]) == [7, 9]
  plan = Plan { ..plain_plan(7, 10), shifts: [0] }
  ends = Ends.of(stretches([box(0, 0, 7, 10)]), grid_at(plan, 0, 0))
  var counted = IndexSet.below(1)
  expect ends.loses_for(0, [7, 9], edit counted) is none
  expect ends.loses_for(9, [7], edit counted) is not none
}

// The slanted part of a hall with 3,000 steps of 1 mm. Thousands of Xs are tried at each height.
// This counts bytes and not seconds, so a slower machine makes no difference.
test "in a finely stepped hall, trying every X allocates less than sorting the ends does" {
  shifts: List<Int> = each([6015], [2005, 4010, 6015, 8020, 10025])
  plan = Plan {
    ..plain_plan(44000, 30000),
    tile_width: 12000,
    tile_height: 12000,
    joint: 30,
    shifts: shifts.map(shift => shift),
  }

  slant = each(10, -10)
  strips = List.filled_by(3000, at => box(at * slant, at * 10, at * slant + 13840, at * 10 + 10))
  across = stretches(strips)
  tie = Tie { traps: Traps.narrower_than(0, plan, []), across, up: [], edge: Point { x: 0, y: 0 } }
  best = best_columns(plan, tie, 0, none) else panic("every X is free")
  best_cuts = staggered_cuts(best, across)

  for_ends = sim.bytes_allocated(() => { _ = Ends.of(across, grid_at(plan, 0, 0)) })
  in_all = sim.bytes_allocated(() => { expect best_columns(plan, tie, 0, best_cuts) is none })
  expect in_all - for_ends < for_ends
}
