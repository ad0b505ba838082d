// Settles a tie for staggered rows, by rules 1, 3, 4 and 5 of ties.stet.
//
// Here what the columns cut depends on the height of the rows, so each X has to be tried at each Y.
// The positions are taken from the best down by rules 3 to 5. So a later one can only win by rule
// 1, and it's dropped as soon as its list of cuts is seen to be no better than the best so far.
part of search

fn best_staggered(plan: Plan, tie: Tie) -> Grid? {
  proved require tie.traps.fit(plan)
  claim never panics
  claim if result is some(grid) { is_free(plan, tie.traps, grid) }

  var best: Grid? = none, best_cuts: Cuts? = none
  for rows in heights(plan, tie) {
    row_cuts = cuts(rows, tie.up)
    for y in tie.ys_by_pattern_row(plan, rows) {
      to_beat = best_cuts.map(list => target_for_columns(list, row_cuts))
      grid = best_columns(plan, tie, y, to_beat) else continue
      best = grid
      best_cuts = all_cuts(staggered_cuts(grid, tie.across), row_cuts)
    }
  }

  best
}

// What the columns have to beat, for them and these rows together to beat the best list.
//
// A cut that's in both of two lists makes no difference to which is better, so the rows' cuts are
// crossed off. If the rows have a cut that the best list hasn't, the columns have to be ahead
// before it comes up, so the target stops there.
fn target_for_columns(best_cuts: Cuts, row_cuts: Cuts) -> Cuts {
  var target = List<Length>(), crossed_off = 0
  for length in best_cuts {
    match row_cuts.get(crossed_off) {
      some(cut) if cut < length => break
      some(cut) if cut == length => crossed_off += 1
      else => target.push(length)
    }
  }

  target
}

// The best position at this Y, by rules 1 and 5. If there's a target, it's none unless the cuts
// across beat that.
fn best_columns(plan: Plan, tie: Tie, y: Offset, take to_beat: Cuts?) -> Grid? {
  proved require tie.traps.fit(plan) and y < plan.repeat_height()
  claim never panics
  claim terminates
  claim if result is some(grid) { is_free(plan, tie.traps, grid) }

  free = tie.traps.openings_at(y).free
  if free.is_empty() { return none }

  origin = grid_at(plan, 0, y)
  ends = Ends.of(tie.across, origin)
  var best: Grid? = none, counted = IndexSet.below(ends.stretch_count)
  for xs in tie.xs_by_row_1_start(origin, free) {
    var x: Int = xs.from
    while x < xs.to {
      if to_beat is some(target) and ends.loses_for(x, target, edit counted) is some(distance) {
        x += distance
      } else {
        // The rows stay the same, so a later X only has to beat this one's cuts across.
        grid = grid_at(plan, x, y)
        best = grid
        to_beat = staggered_cuts(grid, tie.across)
        x += 1
      }
    }
  }

  best
}
