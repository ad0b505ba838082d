// Settles a tie for staggered rows, where what the columns cut depends on the height of the rows.
part of search

// It goes through the positions in the order of the last rules, so the first with the best list of
// cuts wins.
fn best_staggered(plan: Plan, tie: Tie, widest: Grid) -> Grid {
  proved require tie.traps.fit(plan) and is_slid(plan, widest)
  claim never panics
  claim result == widest or is_free(plan, tie.traps, result)

  // Any real list beats this one.
  var best = widest, best_cuts: List<Length> = [0]
  for rows in heights(plan, tie) {
    row_cuts = cuts(rows, tie.up)
    for pattern_row in 0..widest.pattern_size() {
      // This is where the pattern starts if the floor's lowest row is that row of it.
      y = rows.start((rows.first_after(tie.edge.y) - pattern_row).floor_mod(widest.pattern_size()))
      grid = best_columns(plan, tie, y, left_to_beat(best_cuts, row_cuts)) else continue
      best = grid
      best_cuts = ascending(staggered_cuts(grid, tie.across) + row_cuts)
    }
  }

  best
}

// The best list, with these rows' cuts crossed off. It stops at the first of them that isn't there,
// since the columns have to be ahead by then.
fn left_to_beat(best_cuts: [Length], row_cuts: [Length]) -> List<Length> {
  var left = List<Length>(), crossed_off = 0
  for length in best_cuts {
    match row_cuts.get(crossed_off) {
      some(cut) if cut < length => break
      some(cut) if cut == length => crossed_off += 1
      else => left.push(length)
    }
  }

  left
}

// The position at this Y that has the best cuts across, and then the least start for row 1. It's
// none unless those cuts beat the list.
fn best_columns(plan: Plan, tie: Tie, y: Offset, take to_beat: List<Length>) -> Grid? {
  proved require tie.traps.fit(plan) and y < plan.repeat_height()
  claim never panics
  claim terminates
  claim if result is some(grid) { is_free(plan, tie.traps, grid) }

  free = tie.traps.openings_at(y).free
  if free.is_empty() { return none }

  origin = grid_at(plan, 0, y)
  row_1 = origin.columns_in(origin.rows.first_after(tie.edge.y))
  var ends = Ends.of(tie.across, origin), best: Grid? = none
  for xs in starting_at((tie.edge.x - row_1.offset).floor_mod(row_1.pitch()), free) {
    var x: Int = xs.from
    while x < xs.to {
      if ends.loses_for(x, to_beat) is some(distance) {
        x += distance
      } else {
        grid = grid_at(plan, x, y)
        best = grid
        to_beat = staggered_cuts(grid, tie.across)
        x += 1
      }
    }
  }

  best
}

// The same Xs, from `first` up, and then around from 0. Some of the ranges are empty.
fn starting_at(first: Bound, ranges: [Range]) -> List<Range> {
  claim every part in result {
    any xs in ranges { xs.from <= part.from and part.to <= xs.to }
  }

  ranges.map(xs => Range { ..xs, from: max(xs.from, first) })
    + ranges.map(xs => Range { ..xs, to: min(xs.to, first) })
}

// Like `cuts`, but a stretch is only cut by the rows that cross it.
fn staggered_cuts(grid: Grid, stretches: [Stretch]) -> List<Length> {
  claim never panics

  ascending(stretches.map(stretch => {
    lengths = stretch.strips.filter_map(strip => Span.across(strip).cut_width(grid))
    lengths.min() else grid.columns.tile
  }))
}
