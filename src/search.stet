// Finds the position of the grid whose narrowest piece is widest.
//
// The grid repeats, so sliding it by one repeat of its pattern in each direction covers every
// position. That's 36 million positions for a tile of 600 mm, so they're ruled out in blocks.
import ./grid { Axis, Grid, Offset, grid_at }
import ./index_set { IndexSet }
import ./plan { Length, Plan }
import ./range { Range }
import ./rect { Coordinate, Point, Rect }
import ./region { is_region }
import ./traps { Traps, touching }
import ./width { Span, are_spans_of, narrowest_cut }

part ties, heights, straight, staggered, ends, proofs/ends

// It's the plan's grid, slid by less than one repeat of its pattern.
pub spec fn is_slid(plan: Plan, grid: Grid) -> Bool {
  grid == grid_at(plan, grid.columns.offset, grid.rows.offset)
    and grid.columns.offset < plan.repeat_width()
    and grid.rows.offset < plan.repeat_height()
}

// No position leaves a narrowest piece that's wider than this.
pub spec fn is_limit(width: Int, plan: Plan, spans: [Span]) -> Bool {
  every x in 0..plan.repeat_width() {
    every y in 0..plan.repeat_height() { narrowest_cut(spans, grid_at(plan, x, y)) <= width }
  }
}

// The position that the search chose, and how wide it expects the narrowest piece to be there.
pub data Choice {
  grid: Grid,
  narrowest: Int,
  spans: ProofOnly<List<Span>>,  // What it measured the floor by.
}

// The one way in to the search.
pub fn best_position(plan: Plan, tileable: [Rect]) -> Choice {
  proved require is_region(tileable)
  claim is_slid(plan, result.grid)
  claim are_spans_of(result.spans, tileable, result.narrowest)
  claim result.narrowest == narrowest_cut(result.spans, result.grid)
  claim is_limit(result.narrowest, plan, result.spans)

  // Stepped walls have far too many necks to find them all. So it first searches without any. Necks
  // can only make a position worse, so one that's as wide as that search's best can't matter.
  straight = width.straight_spans(tileable)
  limit = narrowest_cut(straight, any_widest(plan, straight))
  spans = width.with_necks(straight, tileable, limit)

  grid = settle_tie(plan, spans, any_widest(plan, spans))
  narrowest = narrowest_cut(spans, grid)
  prove narrowest <= narrowest_cut(straight, grid) <= limit
  Choice { grid, narrowest, spans: proof_only(spans) }
}

// One of the positions whose narrowest piece is widest. It halves the range of widths that are
// still in doubt.
fn any_widest(plan: Plan, spans: [Span]) -> Grid {
  claim never panics
  claim terminates
  claim is_slid(plan, result)
  claim is_limit(narrowest_cut(spans, result), plan, spans)

  var best = grid_at(plan, 0, 0)
  var reached = narrowest_cut(spans, best), limit = min(plan.tile_width, plan.tile_height)
  while reached < limit {
    invariant is_slid(plan, best) and reached == narrowest_cut(spans, best)
    invariant is_limit(limit, plan, spans)
    decreases limit - reached

    wanted = (reached + limit + 1) / 2
    if first_free(plan, Traps.narrower_than(wanted, plan, spans)) is some(grid) {
      best = grid
      reached = narrowest_cut(spans, grid)
    } else {
      limit = wanted - 1
    }
  }

  best
}

spec fn is_free(plan: Plan, traps: Traps, grid: Grid) -> Bool {
  is_slid(plan, grid) and not traps.hold(grid.columns.offset, grid.rows.offset)
}

spec fn are_trapped_below(top: Int, plan: Plan, traps: Traps) -> Bool {
  every x in 0..plan.repeat_width() {
    every y in 0..top { traps.hold(x, y) }
  }
}

// The lowest position that's in no trap.
fn first_free(plan: Plan, traps: Traps) -> Grid? {
  proved require traps.fit(plan)
  claim match result {
    some(grid) => is_free(plan, traps, grid)
    none => are_trapped_below(plan.repeat_height(), plan, traps)
  }

  var y = 0
  while y < grid_at(plan, 0, 0).repeat_height() {
    // Jumping is safe: every position that it has passed is in a trap.
    invariant y >= 0 and are_trapped_below(y, plan, traps)

    openings = traps.openings_at(y)
    if openings.free.first() is some(xs) { return grid_at(plan, xs.from, y) }

    y = openings.until
  }

  none
}
