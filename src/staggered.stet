// Settles a tie for staggered rows, where what the columns cut depends on the height of the rows.
part of search

// It goes through the positions in the order of the last rules, so the first with the best list of
// cuts wins.
fn best_staggered(plan: Plan, tie: Tie, widest: Grid) -> Grid {
  var best = widest, best_cuts: List<Int> = [0]
  for rows in heights(plan, tie) {
    row_cuts = cuts(rows, tie.up)
    for place in 0..widest.pattern_size() {
      // This is where the pattern starts if the floor's lowest row has that place in it.
      y = rows.start((rows.first_after(tie.edge.y) - place).floor_mod(widest.pattern_size()))
      columns = grid_at(plan, 0, y).columns_in(place)
      first_x = (tie.edge.x - columns.offset).floor_mod(columns.pitch())
      for xs in starting_at(first_x, tie.traps.openings_at(y).free) {
        for x in xs.from..xs.to {
          grid = grid_at(plan, x, y)
          all_cuts = ascending(staggered_cuts(grid, tie.across) + row_cuts)
          if all_cuts > best_cuts {
            best = grid
            best_cuts = all_cuts
          }
        }
      }
    }
  }

  best
}

// The same Xs, from `first` up, and then around from 0. Some of the ranges are empty.
fn starting_at(first: Place, ranges: [Range]) -> List<Range> {
  ranges.map(xs => Range { ..xs, from: max(xs.from, first) })
    + ranges.map(xs => Range { ..xs, to: min(xs.to, first) })
}

// Like `cuts`, but a stretch is only cut by the rows that cross it.
fn staggered_cuts(grid: Grid, stretches: [Stretch]) -> List<Int> {
  ascending(stretches.map(stretch => {
    lengths = stretch.strips.filter_map(strip => Span.across(strip).cut_width(grid))
    lengths.min() else grid.columns.tile
  }))
}
