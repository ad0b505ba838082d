// The search for staggered rows, where what the columns cut depends on the height of the rows.
part of search

// Of the positions that tie, it takes the preferred height, and then the preferred columns there.
fn best_staggered(plan: Plan, floor: [Span]) -> Grid {
  claim is_slid(plan, result)
  claim every y in 0..plan.repeat_height() {
    is_no_better_at(plan, floor, y, narrowest_cut(floor, result))
  }

  best_columns(plan, floor, first_widest(plan, floor))
}

spec fn is_no_better_at(plan: Plan, floor: [Span], y: Offset, width: Int) -> Bool {
  every x in 0..plan.tile_width + plan.joint { narrowest_cut(floor, grid_at(plan, x, y)) <= width }
}

// A position whose narrowest piece is widest, at the most preferred height that has one.
fn first_widest(plan: Plan, floor: [Span]) -> Grid {
  claim is_slid(plan, result)
  claim every y in 0..plan.repeat_height() {
    is_no_better_at(plan, floor, y, narrowest_cut(floor, result))
  }

  heights = slides(floor, :up, plan.tile_height, plan.joint)
  var best = grid_at(plan, 0, heights[0].axis.offset)
  var to_beat = narrowest_cut(floor, best)
  var suspects =
    List.filled_by(best.pattern_size(), _ => List.filled(plan.tile_width + plan.joint, 0))
  for height in heights {
    for place in 0..best.pattern_size() {
      y = height.axis.start(place)
      wider = widest_at(plan, floor, y, to_beat, edit suspects[place]) else continue
      best = wider
      to_beat = narrowest_cut(floor, best)
    }
  }

  best
}

// The best position with the pattern's first row at y, or none if its narrowest piece is no wider
// than `width`. There's a suspect for each x, which is the index of the span that last spoiled it.
fn widest_at(plan: Plan, floor: [Span], y: Offset, width: Int, edit suspects: [Int]) -> Grid? {
  highest = min(ceiling(floor, :up, grid_at(plan, 0, y).rows), plan.tile_width)
  var best: Grid? = none, to_beat = width, x = 0
  while x < plan.tile_width + plan.joint and to_beat < highest {
    grid = grid_at(plan, x, y)
    if any_spoils_for(floor, grid, to_beat, edit suspects[x]) is some(distance) {
      x += distance
      continue
    }

    narrowest = narrowest_cut(floor, grid)
    if narrowest > to_beat {
      best = grid
      to_beat = narrowest
    }

    x += 1
  }

  best
}

// The span that spoiled these columns at one height nearly always does at the next, so it goes
// first.
fn any_spoils_for(floor: [Span], grid: Grid, width: Int, edit suspect: Int) -> Int? {
  if floor.get(suspect) is some(span) and spoils_for(span, grid, width) is some(distance) {
    return distance
  }

  for at, span in floor {
    distance = spoils_for(span, grid, width) else continue
    suspect = at
    return distance
  }

  none
}

// If the grid cuts the span to this width or less, how far it has to slide to the right before that
// tile no longer does. That rules out thousands of positions at once.
fn spoils_for(span: Span, grid: Grid, width: Int) -> Int? {
  cut = try span.shortest_cut(grid)
  if cut.length > width { return none }

  box = span.box()
  (start, tile) = (grid.columns_in(cut.row).start(cut.column), grid.columns.tile)
  until_it_leaves = box.right - start
  until_it_is_wider = box.left + width + 1 - (start + tile)
  match span {
    :across(_) if min(tile, box.right - max(start, box.left)) > width => until_it_is_wider
    :across(_) | :up(_) => until_it_leaves
    :neck(_, _) => box.left + 1 - start
  }
}

// The preferred one of the positions that are as good as `widest`, and have rows of its height.
fn best_columns(plan: Plan, floor: [Span], widest: Grid) -> Grid {
  proved require is_slid(plan, widest)
  claim is_slid(plan, result)
  claim narrowest_cut(floor, result) >= narrowest_cut(floor, widest)

  left = floor.map(span => span.box().left).min() else return widest
  bottom = floor.map(span => span.box().bottom).min() else return widest
  stretches = floor.filter(span => span is :across(_)).group_by(span => stretch_of(span, :across))
  strips = stretches.values()
  width = narrowest_cut(floor, widest)
  rows = Axis { ..widest.rows, offset: widest.rows.offset % widest.rows.pitch() }
  var best = widest, best_rank = rank(widest, strips, left, bottom)
  for place in 0..widest.pattern_size() {
    for x in 0..plan.tile_width + plan.joint {
      grid = grid_at(plan, x, rows.start(place))
      if narrowest_cut(floor, grid) < width { continue }

      grid_rank = rank(grid, strips, left, bottom)
      if grid_rank < best_rank {
        best = grid
        best_rank = grid_rank
      }
    }
  }

  best
}

// A sort key that prefers the longest cuts, then the earliest row of the pattern as the floor's
// first, and then the least start for that row. Each stretch is all of the strips with its two
// ends.
fn rank(
  grid: Grid,
  stretches: [List<Span>],
  left: Coordinate,
  bottom: Coordinate,
) -> (List<Int>, Int, Int) {
  cuts = stretches.map(strips => {
    strips.filter_map(strip => strip.cut_width(grid)).min() else grid.columns.tile
  })

  first_row = grid.rows.first_after(bottom)
  start = grid.columns_in(first_row).start_from(left)
  (cuts_key(cuts), grid.place_in_pattern(first_row), start)
}
