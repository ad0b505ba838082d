// Settles a tie for straight rows, by rules 1 to 3 of ties.stet.
part of search

// Rules 1 and 2. No two Xs have the same rank.
data StraightRank { all_cuts: Cuts, columns: AxisRank }

StraightRank is Ordered

// Each X is only tried with the first rows at which it's free, which are its best by rule 3. That's
// safe since straight columns make the same cuts at any height, so later rows can't do better by
// rule 1 or 2.
fn best_straight(plan: Plan, tie: Tie) -> Grid? {
  proved require tie.traps.fit(plan)
  claim never panics
  claim if result is some(grid) { is_free(plan, tie.traps, grid) }

  var best: Grid? = none, best_rank: StraightRank? = none
  var is_tried = List.filled(grid_at(plan, 0, 0).repeat_width(), false)
  for rows in heights(plan, tie) {
    row_cuts = cuts(rows, tie.up)
    for xs in tie.traps.openings_at(rows.offset).free {
      for x in xs.from..xs.to {
        if replace(edit is_tried[x], true) { continue }

        grid = grid_at(plan, x, rows.offset)
        columns = tie.columns_rank(grid.columns)
        rank = StraightRank { all_cuts: all_cuts(columns.cuts, row_cuts), columns }
        if best_rank is some(to_beat) and rank < to_beat { continue }

        best = grid
        best_rank = rank
      }
    }
  }

  best
}
