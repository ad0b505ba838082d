// Chooses among the positions whose narrowest piece is widest, by README.md's rules for ties.
//
// The best has the best list of cuts, across and up together. Without that, one narrow piece that
// no position avoids would excuse others as narrow along a whole wall. Making either direction's
// list better always makes the whole list better, which is why most positions needn't be tried.
part of search

// All of the strips that have the same two ends. Those that go up are turned to go across.
data Stretch { from: Coordinate, to: Coordinate, strips: List<Rect> }

// The positions that tie are those in no trap. The last rules go by the floor's own left and bottom
// edges, so the plan's origin has no part in them.
data Tie { traps: Traps, across: List<Stretch>, up: List<Stretch>, edge: Point }

fn settle_tie(plan: Plan, spans: [Span], widest: Grid) -> Grid {
  proved require is_slid(plan, widest)
  claim never panics
  claim is_slid(plan, result)
  claim narrowest_cut(spans, result) >= narrowest_cut(spans, widest)

  across = stretches(spans.filter(span => span is :across(_)).map(span => span.box()))
  up = stretches(spans.filter(span => span is :up(_)).map(span => span.box().transposed()))
  left = across.map(stretch => stretch.from).min() else return widest
  bottom = up.map(stretch => stretch.from).min() else return widest
  traps = Traps.narrower_than(narrowest_cut(spans, widest), plan, spans)
  tie = Tie { traps, across, up, edge: Point { x: left, y: bottom } }
  if widest.is_staggered() {
    best_staggered(plan, tie, widest)
  } else {
    best_straight(plan, tie, widest)
  }
}

fn stretches(strips: [Rect]) -> List<Stretch> {
  strips
    .group_by(strip => (strip.left, strip.right))
    .map(((from, to), alike) => Stretch { from, to, strips: alike })
}

// The shortest cut in each stretch, from the shortest up, so the greater of two lists is the
// better. A stretch that lies in a joint is as good as a whole tile.
fn cuts(axis: Axis, stretches: [Stretch]) -> List<Length> {
  ascending(stretches.map(stretch => axis.shortest_cut(stretch.from, stretch.to) else axis.tile))
}

fn ascending(take lengths: List<Length>) -> List<Length> {
  lengths.sort_by_int(length => length)
  lengths
}

// A key that's greatest for the best cuts, and then for the first start from the floor's edge.
fn preference(axis: Axis, stretches: [Stretch], edge: Coordinate) -> (List<Length>, Int) {
  (cuts(axis, stretches), -axis.start_from(edge))
}

// They're the plan's rows, slid by less than one row.
spec fn is_height(plan: Plan, rows: Axis) -> Bool {
  rows.tile == plan.tile_height
    and rows.joint == plan.joint
    and rows.offset < rows.tile + rows.joint
}

// The rows that could win, from the most preferred down. Only the best of each band can.
fn heights(plan: Plan, tie: Tie) -> List<Axis> {
  proved require tie.traps.fit(plan)
  claim never panics
  claim every rows in result { is_height(plan, rows) }

  var found = List<Axis>()
  for band in bands(plan, tie) {
    invariant every rows in found { is_height(plan, rows) }

    lowest = grid_at(plan, 0, band.from)
    ys = List.filled_by(lowest.pattern_size(), row => lowest.rows.start(row))
    if ys.all(y => tie.traps.openings_at(y).free.is_empty()) { continue }

    choices = List.filled_by(band.to - band.from, up => grid_at(plan, 0, band.from + up).rows)
    best = choices.max_by(rows => preference(rows, tie.up, tie.edge.y)) else continue
    found.push(best)
  }

  found.sorted_by(rows => preference(rows, tie.up, tie.edge.y)).reversed()
}

// Divides the rows' offsets wherever a trap starts or ends, or a row meets or leaves a strip.
// Within a band, the columns have the same choices, and make the same cuts.
fn bands(plan: Plan, tie: Tie) -> List<Range> {
  claim never panics
  claim every band in result { 0 <= band.from <= band.to <= plan.tile_height + plan.joint }

  rise = plan.tile_height + plan.joint
  crossings = tie.across
    .flat_map(stretch => stretch.strips)
    .map(strip => touching(strip.bottom, strip.top, plan.tile_height))
  var edges: List<Int> = [0, rise]
  for ys in crossings + tie.traps.all.map(trap => trap.ys) {
    invariant edges.size > 0 and every edge in edges { 0 <= edge <= rise }

    edges.extend([ys.from.floor_mod(rise), ys.to.floor_mod(rise)])
  }

  edges.sort()
  edges.dedup()
  List.filled_by(edges.size - 1, at => Range { from: edges[at], to: edges[at + 1] })
}

// Straight columns make the same cuts at any height, so each is only tried with the best rows that
// it can have.
fn best_straight(plan: Plan, tie: Tie, widest: Grid) -> Grid {
  proved require tie.traps.fit(plan)
  claim never panics
  claim result == widest or is_free(plan, tie.traps, result)

  var best = widest, best_rank = (List<Length>(), (List<Length>(), 0))
  var is_tried = List.filled(grid_at(plan, 0, 0).repeat_width(), false)
  for rows in heights(plan, tie) {
    row_cuts = cuts(rows, tie.up)
    for xs in tie.traps.openings_at(rows.offset).free {
      for x in xs.from..xs.to {
        if replace(edit is_tried[x], true) { continue }

        grid = grid_at(plan, x, rows.offset)
        columns = preference(grid.columns, tie.across, tie.edge.x)
        rank = (ascending(columns.0 + row_cuts), columns)
        if rank > best_rank {
          best = grid
          best_rank = rank
        }
      }
    }
  }

  best
}
