// The rules that choose among the positions whose narrowest piece is widest. They have the same
// numbers as in README.md, and each only decides if those before it tie.
//
//   1. The best list of cuts, across and up together     all_cuts
//   2. If the rows are straight, the best columns        Tie.columns_rank
//   3. The best rows                                     Tie.rows_rank
//   4. The earliest row of the pattern as row 1          Tie.ys_by_pattern_row
//   5. The smallest start for row 1                      Tie.xs_by_row_1_start
//
// Millions of positions may tie, so straight.stet and staggered.stet apply these to just a few of
// them. Their choice is tested against a ranking of every position, but it isn't proved.
part of search

// All of the strips that have the same two ends. Those that go up are turned to go across.
data Stretch { from: Coordinate, to: Coordinate, strips: List<Rect> }

// The positions that tie are those in no trap. The rules measure from the floor's own left and
// bottom edges, so the plan's origin has no part in them.
data Tie { traps: Traps, across: List<Stretch>, up: List<Stretch>, edge: Point }

fn settle_tie(plan: Plan, spans: [Span], widest: Grid) -> Grid {
  proved require is_slid(plan, widest)
  claim never panics
  claim is_slid(plan, result)
  claim narrowest_cut(spans, result) >= narrowest_cut(spans, widest)

  across = stretches(spans.filter(span => span is :across(_)).map(span => span.box()))
  up = stretches(spans.filter(span => span is :up(_)).map(span => span.box().transposed()))
  left = across.map(stretch => stretch.from).min() else return widest
  bottom = up.map(stretch => stretch.from).min() else return widest
  traps = Traps.narrower_than(narrowest_cut(spans, widest), plan, spans)
  tie = Tie { traps, across, up, edge: Point { x: left, y: bottom } }
  winner = if widest.is_staggered() { best_staggered(plan, tie) } else { best_straight(plan, tie) }

  // There's always a winner, since `widest` is in no trap, but that's only tested.
  winner else widest
}

fn stretches(strips: [Rect]) -> List<Stretch> {
  strips
    .group_by(strip => (strip.left, strip.right))
    .map(((from, to), alike) => Stretch { from, to, strips: alike })
}

// A list of cuts has the shortest cut in each stretch, from the shortest up. So the greater of two
// lists is the better.
type Cuts = List<Length>

fn ascending(take lengths: List<Length>) -> Cuts {
  lengths.sort_by_int(length => length)
  lengths
}

// The cuts that rows, or straight columns, make. A stretch that lies in a joint is as good as a
// whole tile.
fn cuts(axis: Axis, stretches: [Stretch]) -> Cuts {
  ascending(stretches.map(stretch => axis.shortest_cut(stretch.from, stretch.to) else axis.tile))
}

// The same for staggered columns, where a stretch is only cut by the rows that cross it.
fn staggered_cuts(grid: Grid, stretches: [Stretch]) -> Cuts {
  claim never panics

  ascending(stretches.map(stretch => {
    lengths = stretch.strips.filter_map(strip => Span.across(strip).cut_width(grid))
    lengths.min() else grid.columns.tile
  }))
}

// Rule 1. Without it, one narrow piece that no position avoids would excuse others as narrow along
// a whole wall.
//
// If one direction's cuts stay the same, making the other's better always makes this list better.
// That's what lets the search improve one direction at a time.
fn all_cuts(across: Cuts, up: Cuts) -> Cuts { ascending(across + up) }

// The greater rank has the better cuts, or else a tile that starts sooner after the floor's edge.
data AxisRank { cuts: Cuts, earliness: Int }

AxisRank is Ordered

// Rule 2.
fn Tie.columns_rank(self, columns: Axis) -> AxisRank {
  AxisRank { cuts: cuts(columns, @across), earliness: -columns.start_from(@edge.x) }
}

// Rule 3.
fn Tie.rows_rank(self, rows: Axis) -> AxisRank {
  AxisRank { cuts: cuts(rows, @up), earliness: -rows.start_from(@edge.y) }
}

// Rule 4. The Ys of the pattern that give these rows, from the best down. The first Y makes the
// pattern's first row the floor's row 1, the next makes its second row that, and so on.
fn Tie.ys_by_pattern_row(self, plan: Plan, rows: Axis) -> List<Offset> {
  proved require is_height(plan, rows)
  claim never panics
  claim every y in result { y < plan.repeat_height() }

  (row_1, size) = (rows.first_after(@edge.y), grid_at(plan, 0, 0).pattern_size())
  List.filled_by(size, pattern_row => rows.start((row_1 - pattern_row).floor_mod(size)))
}

// Rule 5. The same Xs as in `ranges`, from the best down. The best starts row 1 at the floor's left
// edge, and the others follow to the right and then around from 0, so some ranges come out empty.
// `origin` is the pattern at its Y, with an X of 0.
fn Tie.xs_by_row_1_start(self, origin: Grid, ranges: [Range]) -> List<Range> {
  claim every part in result {
    any xs in ranges { xs.from <= part.from and part.to <= xs.to }
  }

  row_1 = origin.columns_in(origin.rows.first_after(@edge.y))
  best = (@edge.x - row_1.offset).floor_mod(row_1.pitch())
  ranges.map(xs => Range { ..xs, from: max(xs.from, best) })
    + ranges.map(xs => Range { ..xs, to: min(xs.to, best) })
}
