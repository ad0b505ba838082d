// The search for staggered rows, where what the columns cut depends on the height of the rows.
part of search

// Of the positions that tie, it takes the preferred height, and then the preferred columns there.
fn best_staggered(plan: Plan, floor: [Span]) -> Grid {
  claim is_slid(plan, result)
  claim every y in 0..plan.repeat_height() {
    is_no_better_at(plan, floor, y, narrowest_cut(floor, result))
  }

  best_columns(plan, floor, first_widest(plan, floor))
}

spec fn is_no_better_at(plan: Plan, floor: [Span], y: Offset, width: Int) -> Bool {
  every x in 0..plan.tile_width + plan.joint { narrowest_cut(floor, grid_at(plan, x, y)) <= width }
}

// A position whose narrowest piece is widest, at the most preferred height that has one.
fn first_widest(plan: Plan, floor: [Span]) -> Grid {
  claim is_slid(plan, result)
  claim every y in 0..plan.repeat_height() {
    is_no_better_at(plan, floor, y, narrowest_cut(floor, result))
  }

  heights = slides(floor, :up, plan.tile_height, plan.joint)
  var best = grid_at(plan, 0, heights[0].axis.offset)
  for height in heights {
    for place in 0..best.pattern_size() {
      y = height.axis.start(place)
      for x in 0..plan.tile_width + plan.joint {
        grid = grid_at(plan, x, y)
        if narrowest_cut(floor, grid) > narrowest_cut(floor, best) { best = grid }
      }
    }
  }

  best
}

// The preferred one of the positions that are as good as `widest`, and have rows of its height.
fn best_columns(plan: Plan, floor: [Span], widest: Grid) -> Grid {
  proved require is_slid(plan, widest)
  claim is_slid(plan, result)
  claim narrowest_cut(floor, result) >= narrowest_cut(floor, widest)

  left = floor.map(span => span.box().left).min() else return widest
  bottom = floor.map(span => span.box().bottom).min() else return widest
  stretches = floor.filter(span => span is :across(_)).group_by(span => stretch_of(span, :across))
  strips = stretches.values()
  width = narrowest_cut(floor, widest)
  rows = Axis { ..widest.rows, offset: widest.rows.offset % widest.rows.pitch() }
  var best = widest, best_rank = rank(widest, strips, left, bottom)
  for place in 0..widest.pattern_size() {
    for x in 0..plan.tile_width + plan.joint {
      grid = grid_at(plan, x, rows.start(place))
      if narrowest_cut(floor, grid) < width { continue }

      grid_rank = rank(grid, strips, left, bottom)
      if grid_rank < best_rank {
        best = grid
        best_rank = grid_rank
      }
    }
  }

  best
}

// A sort key that prefers the longest cuts, then the earliest row of the pattern as the floor's
// first, and then the least start for that row. Each stretch is all of the strips with its two
// ends.
fn rank(
  grid: Grid,
  stretches: [List<Span>],
  left: Coordinate,
  bottom: Coordinate,
) -> (List<Int>, Int, Int) {
  cuts = stretches.map(strips => {
    strips.filter_map(strip => strip.cut_width(grid)).min() else grid.columns.tile
  })

  first_row = grid.rows.first_after(bottom)
  start = grid.columns_in(first_row).start_from(left)
  (cuts_key(cuts), grid.place_in_pattern(first_row), start)
}
