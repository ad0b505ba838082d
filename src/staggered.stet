// The search for staggered rows, where what the columns cut depends on the height of the rows.
part of search

// How far the search slides the pattern to the right in one go.
type Jump = Int where 1 <= it <= 1_000_000_000

// Of the positions that tie, it takes the preferred height, and then the preferred columns there.
fn best_staggered(plan: Plan, floor: [Span]) -> Grid {
  claim is_slid(plan, result)
  claim every y in 0..plan.repeat_height() {
    is_no_better_at(plan, floor, y, narrowest_cut(floor, result))
  }

  best_columns(plan, floor, first_widest(plan, floor))
}

spec fn is_no_better_at(plan: Plan, floor: [Span], y: Offset, width: Int) -> Bool {
  every x in 0..plan.tile_width + plan.joint { narrowest_cut(floor, grid_at(plan, x, y)) <= width }
}

// A position whose narrowest piece is widest, at the most preferred height that has one.
fn first_widest(plan: Plan, floor: [Span]) -> Grid {
  claim never panics
  claim is_slid(plan, result)
  claim every y in 0..plan.repeat_height() {
    is_no_better_at(plan, floor, y, narrowest_cut(floor, result))
  }

  heights = slides(floor, :up, plan.tile_height, plan.joint)
  var best = grid_at(plan, 0, heights[0].axis.offset)
  var to_beat = narrowest_cut(floor, best)
  var suspects =
    List.filled_by(best.pattern_size(), _ => List.filled(plan.tile_width + plan.joint, 0))
  for done, height in heights {
    invariant is_slid(plan, best) and to_beat == narrowest_cut(floor, best)
    invariant every earlier in heights[..done] {
      are_no_better(plan, floor, earlier.axis, plan.shifts.size + 1, to_beat)
    }

    spec to_beat_before = to_beat
    for place in 0..best.pattern_size() {
      invariant to_beat >= to_beat_before
      invariant are_no_better(plan, floor, height.axis, place, to_beat)

      y = height.axis.start(place)
      wider = widest_at(plan, floor, y, to_beat, edit suspects[place]) else continue
      best = wider
      to_beat = narrowest_cut(floor, best)
    }
  }

  // Each y is one of those heights, raised by some number of rows.
  prove every y in 0..plan.repeat_height() { is_no_better_at(plan, floor, y, to_beat) } by {
    pitch = plan.tile_height + plan.joint
    if heights.first_where(height => height.axis.offset == y % pitch) is some(height) {
      prove 0 <= y / pitch <= plan.shifts.size and height.axis.edge(y / pitch) == y
    }
  }

  best
}

// No position is wider than `width` if its pattern starts in one of these first rows.
spec fn are_no_better(plan: Plan, floor: [Span], rows: Axis, count: Int, width: Int) -> Bool {
  every place in 0..count {
    y = rows.edge(place)
    0 <= y < plan.repeat_height() and is_no_better_at(plan, floor, y, width)
  }
}

// The best position with the pattern's first row at y, or none if its narrowest piece is no wider
// than `width`. There's a suspect for each x, which is the index of the span that last spoiled it.
fn widest_at(plan: Plan, floor: [Span], y: Offset, width: Int, edit suspects: [Int]) -> Grid? {
  proved require y < plan.repeat_height() and suspects.size == plan.tile_width + plan.joint
  claim never panics
  claim terminates
  claim match result {
    some(grid) => is_slid(plan, grid)
      and narrowest_cut(floor, grid) > width
      and is_no_better_at(plan, floor, y, narrowest_cut(floor, grid))
    none => is_no_better_at(plan, floor, y, width)
  }

  highest = min(ceiling(floor, :up, grid_at(plan, 0, y).rows), plan.tile_width)
  var best: Grid? = none, to_beat = width, x = 0
  while x < plan.tile_width + plan.joint and to_beat < highest {
    invariant match best {
      some(grid) => is_slid(plan, grid) and width < to_beat == narrowest_cut(floor, grid)
      none => to_beat == width
    }

    // Jumping is safe: whatever was passed or tried so far is no better than the best.
    invariant every passed in 0..min(x, plan.tile_width + plan.joint) {
      narrowest_cut(floor, grid_at(plan, passed, y)) <= to_beat
    }

    grid = grid_at(plan, x, y)
    if any_spoils_for(floor, grid, to_beat, edit suspects[x]) is some(distance) {
      x += distance
      continue
    }

    narrowest = narrowest_cut(floor, grid)
    if narrowest > to_beat {
      best = grid
      to_beat = narrowest
    }

    x += 1
  }

  best
}

// The span that spoiled these columns at one height nearly always does at the next, so it goes
// first.
fn any_spoils_for(floor: [Span], grid: Grid, width: Int, edit suspect: Int) -> Jump? {
  proved require width < grid.whole_width()
  claim never panics
  claim every slid: Grid {
    if result is some(distance) and slid.is_just_past(grid, distance) {
      narrowest_cut(floor, slid) <= width
    }
  }

  if floor.get(suspect) is some(span) and spoils_for(span, grid, width) is some(distance) {
    return distance
  }

  for at, span in floor {
    distance = spoils_for(span, grid, width) else continue
    suspect = at
    return distance
  }

  none
}

// If the grid cuts the span to this width or less, how far it has to slide to the right before that
// tile no longer does. That rules out thousands of positions at once.
fn spoils_for(span: Span, grid: Grid, width: Int) -> Jump? {
  proved require width < grid.whole_width()
  claim never panics
  claim every slid: Grid {
    if result is some(distance) and slid.is_just_past(grid, distance) {
      is_cut_to(span, slid, width)
    }
  }

  cut = try span.shortest_cut(grid)
  if cut.length > width { return none }

  box = span.box()
  (start, tile) = (grid.columns_in(cut.row).start(cut.column), grid.columns.tile)
  distance = match span {
    // Until the tile reaches far enough into the span.
    :across(_) if min(tile, box.right - max(start, box.left)) > width =>
      box.left + width + 1 - (start + tile)

    // Until it leaves the span.
    :across(_) | :up(_) => box.right - start

    // Until it no longer has the whole neck.
    :neck(_, _) => box.left + 1 - start
  }

  prove every slid: Grid {
    if slid.is_just_past(grid, distance) { is_cut_to(span, slid, width) }
  } by {
    if slid.is_just_past(grid, distance) {
      rows_slide_together(grid, slid, cut.row)
      prove span.length_in(slid, cut.column, cut.row) is some(length) and length <= width
    }
  }

  distance
}

// The preferred one of the positions that are as good as `widest`, and have rows of its height.
fn best_columns(plan: Plan, floor: [Span], widest: Grid) -> Grid {
  proved require is_slid(plan, widest)
  claim never panics
  claim is_slid(plan, result)
  claim narrowest_cut(floor, result) >= narrowest_cut(floor, widest)

  left = floor.map(span => span.box().left).min() else return widest
  bottom = floor.map(span => span.box().bottom).min() else return widest
  strips = floor.filter(span => span is :across(_)).map(span => span.box())
  stretches = strips.group_by(strip => (strip.left, strip.right)).values()
  width = narrowest_cut(floor, widest)
  rows = Axis { ..widest.rows, offset: widest.rows.offset % widest.rows.pitch() }
  var best = widest, best_rank = rank(widest, stretches, left, bottom)
  for place in 0..widest.pattern_size() {
    for x in 0..plan.tile_width + plan.joint {
      grid = grid_at(plan, x, rows.start(place))
      if narrowest_cut(floor, grid) < width { continue }

      grid_rank = rank(grid, stretches, left, bottom)
      if grid_rank < best_rank {
        best = grid
        best_rank = grid_rank
      }
    }
  }

  best
}

// A sort key that prefers the longest cuts, then the earliest row of the pattern as the floor's
// first, and then the least start for that row. Each stretch is all of the strips with its two
// ends.
fn rank(
  grid: Grid,
  stretches: [List<Rect>],
  left: Coordinate,
  bottom: Coordinate,
) -> (List<Int>, Int, Int) {
  claim never panics

  cuts = stretches.map(strips => {
    strips.filter_map(strip => Span.across(strip).cut_width(grid)).min() else grid.columns.tile
  })

  first_row = grid.rows.first_after(bottom)
  start = grid.columns_in(first_row).start_from(left)
  (cuts_key(cuts), grid.place_in_pattern(first_row), start)
}
