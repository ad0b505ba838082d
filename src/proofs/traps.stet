// Terms and lemmas for the claims in traps.stet.
part of traps

spec fn is_cut_short(span: Span, grid: Grid, width: Int) -> Bool {
  span.cut_width(grid) is some(length) and length < width
}

// A tile whose lower left corner is at x, y has some of the span, and less than `width` of it.
spec fn is_short_at(span: Span, plan: Plan, width: Int, x: Int, y: Int) -> Bool {
  box = span.box()
  across = min(x + plan.tile_width, box.right) - max(x, box.left)
  up = min(y + plan.tile_height, box.top) - max(y, box.bottom)
  across > 0 and up > 0 and match span {
    :across(_) => across < width
    :up(_) => up < width
    :neck(_, length) =>
      length < width and across == box.right - box.left and up == box.top - box.bottom
  }
}

// With the grid at x, y, this row of the pattern has a tile in the trap, in one of its repeats.
spec fn Trap.catches_row(self, plan: Plan, row: Int, x: Int, y: Int) -> Bool {
  opaque
  origin = grid_at(plan, 0, 0)
  @xs.recurs_at(x + origin.course(row).offset, plan.repeat_width())
    and @ys.recurs_at(y + origin.rows.edge(row), plan.repeat_height())
}

spec fn Trap.catches(self, plan: Plan, x: Int, y: Int) -> Bool {
  any row in 0..plan.shifts.size + 1 { @catches_row(plan, row, x, y) }
}

// Each tile is some repeats away from the first one in its row of the pattern.
proof fn tile_recurs(
  plan: Plan,
  x: Offset,
  y: Offset,
  pattern_row: Int,
  column: Int,
  repeats: Int,
) {
  spec (grid, origin) = (grid_at(plan, x, y), grid_at(plan, 0, 0))
  spec row = pattern_row + repeats * (plan.shifts.size + 1)

  require x < plan.repeat_width(), 0 <= pattern_row <= plan.shifts.size

  claim grid.course(row).edge(column)
    == x + origin.course(pattern_row).offset + column * plan.repeat_width()
  claim grid.rows.edge(row) == y + origin.rows.edge(pattern_row) + repeats * plan.repeat_height()
}

proof fn short_cut_is_caught(
  span: Span,
  traps: [Trap],
  plan: Plan,
  width: Int,
  x: Offset,
  y: Offset,
) {
  spec grid = grid_at(plan, x, y)

  require x < plan.repeat_width()
  require every u: Int, v: Int {
    is_trapped(traps, u, v) == is_short_at(span, plan, width, u, v)
  }

  claim if is_cut_short(span, grid, width) {
    any trap in traps { trap.catches(plan, x, y) }
  }

  if span.shortest_cut(grid) is some(cut) and cut.length < width {
    (left, bottom) = (grid.course(cut.row).edge(cut.column), grid.rows.edge(cut.row))
    prove is_short_at(span, plan, width, left, bottom)
    if traps.first_where(trap => trap.xs.holds(left) and trap.ys.holds(bottom)) is some(trap) {
      (count, origin) = (plan.shifts.size + 1, grid_at(plan, 0, 0))
      (pattern_row, repeats) = (cut.row.floor_mod(count), cut.row.floor_div(count))
      recurs_if_held(
        trap.xs,
        x + origin.course(pattern_row).offset,
        plan.repeat_width(),
        cut.column,
      )
      recurs_if_held(trap.ys, y + origin.rows.edge(pattern_row), plan.repeat_height(), repeats)
      prove trap.catches_row(plan, pattern_row, x, y)
    }
  }
}

proof fn catch_is_cut_short(
  span: Span,
  traps: [Trap],
  plan: Plan,
  width: Int,
  x: Offset,
  y: Offset,
) {
  spec grid = grid_at(plan, x, y)

  require x < plan.repeat_width(), width <= min(plan.tile_width, plan.tile_height)
  require every u: Int, v: Int {
    is_trapped(traps, u, v) == is_short_at(span, plan, width, u, v)
  }

  claim every trap in traps {
    every pattern_row in 0..plan.shifts.size + 1 {
      if trap.catches_row(plan, pattern_row, x, y) { is_cut_short(span, grid, width) }
    }
  } by {
    if trap.catches_row(plan, pattern_row, x, y) {
      origin = grid_at(plan, 0, 0)
      column = trap.xs.repeats_from(x + origin.course(pattern_row).offset, plan.repeat_width())
      repeats = trap.ys.repeats_from(y + origin.rows.edge(pattern_row), plan.repeat_height())
      row = pattern_row + repeats * (plan.shifts.size + 1)
      tile_recurs(plan, x, y, pattern_row, column, repeats)
      prove span.length_in(grid, column, row) is some(length) and length < width
    }
  }
}

spec fn Trap.is_within(self, width: Int) -> Bool { 0 <= @xs.from < @xs.to <= width }

spec fn is_from_left(traps: [Trap]) -> Bool {
  every j in 0..traps.size {
    every i in 0..j { traps[i].xs.from <= traps[j].xs.from }
  }
}

// It has just the traps that reach between these heights.
spec fn is_shelf(some_traps: [Trap], all: [Trap], bottom: Int, top: Int) -> Bool {
  is_from_left(some_traps) and (every trap in some_traps { all.has(trap) }) and every trap in all {
    if trap.ys.from < top and bottom < trap.ys.to { some_traps.has(trap) }
  }
}
