// Which heights of the rows are worth trying in a tie, straight or staggered.
part of search

// They're the plan's rows, slid by less than one row.
spec fn is_height(plan: Plan, rows: Axis) -> Bool {
  rows.tile == plan.tile_height
    and rows.joint == plan.joint
    and rows.offset < rows.tile + rows.joint
}

// The rows that could win, from the best down by rule 3.
//
// Only the best rows of each band can win. The others have the same columns to choose from, so they
// lose by rule 1 if their cuts are worse, and by rule 3 if they aren't.
fn heights(plan: Plan, tie: Tie) -> List<Axis> {
  proved require tie.traps.fit(plan)
  claim never panics
  claim every rows in result { is_height(plan, rows) }

  var found = List<Axis>()
  for band in offset_bands(plan, tie) {
    invariant every rows in found { is_height(plan, rows) }

    // No position in this band ties, whichever row of the pattern comes lowest.
    lowest = grid_at(plan, 0, band.from)
    ys = List.filled_by(lowest.pattern_size(), row => lowest.rows.start(row))
    if ys.all(y => tie.traps.openings_at(y).free.is_empty()) { continue }

    choices = List.filled_by(band.to - band.from, up => grid_at(plan, 0, band.from + up).rows)
    best = choices.max_by(rows => tie.rows_rank(rows)) else continue
    found.push(best)
  }

  found.sorted_by(rows => tie.rows_rank(rows)).reversed()
}

// Divides the rows' offsets wherever a trap starts or ends, or a row meets or leaves a strip. So
// within a band, the same Xs are free, and each makes the same cuts across.
fn offset_bands(plan: Plan, tie: Tie) -> List<Range> {
  claim never panics
  claim every band in result { 0 <= band.from <= band.to <= plan.tile_height + plan.joint }

  rise = plan.tile_height + plan.joint
  crossings = tie.across
    .flat_map(stretch => stretch.strips)
    .map(strip => touching(strip.bottom, strip.top, plan.tile_height))
  var edges: List<Int> = [0, rise]
  for ys in crossings + tie.traps.all.map(trap => trap.ys) {
    invariant edges.size > 0 and every edge in edges { 0 <= edge <= rise }

    edges.extend([ys.from.floor_mod(rise), ys.to.floor_mod(rise)])
  }

  edges.sort()
  edges.dedup()
  List.filled_by(edges.size - 1, at => Range { from: edges[at], to: edges[at + 1] })
}
