// Lemmas for the claims in layout.stet.
part of layout

proof fn whole_tiles_count_cells(whole: [Rect], grid: Grid) {
  require are_whole(whole, grid)
  claim cell_count(whole) == whole.size * grid.columns.tile * grid.rows.tile

  region.areas_count_cells(whole)
  prove every tile in whole { tile.area() == grid.columns.tile * grid.rows.tile }
}

proof fn pieces_count_cells(pieces: [Piece]) {
  claim pieces.sum(piece => cell_count(piece.parts))
    == cells.total((x, y) => pieces_on(pieces, x, y))

  if pieces.last() is some(last) {
    others = pieces[..pieces.size - 1]
    pieces_count_cells(others)
    cells.totals_add(
      (x, y) => pieces_on(others, x, y),
      (x, y) => layers(last.parts, x, y),
      (x, y) => pieces_on(pieces, x, y),
    )
  }
}

proof fn grout_counts_cells(tileable: [Rect], grid: Grid) {
  claim tileable.sum(rect => grid.grout_cells(rect))
    == cells.total((x, y) => grout_on(tileable, grid, x, y))

  if tileable.last() is some(last) {
    others = tileable[..tileable.size - 1]
    grout_counts_cells(others, grid)
    cells.totals_add(
      (x, y) => grout_on(others, grid, x, y),
      (x, y) => Int(last.holds(x, y) and not grid.is_tiled(x, y)),
      (x, y) => grout_on(tileable, grid, x, y),
    )
  }
}

proof fn uses_add_up(plan: Plan, tileable: [Rect], layout: Layout) {
  require layout.is_laid_on(tileable)
  require every x: Int, y: Int { layers(tileable, x, y) == Int(plan.is_tileable(x, y)) }
  claim cells.total((x, y) => grout_on(tileable, layout.grid, x, y))
    == cells.total((x, y) => Int(plan.is_tileable(x, y) and not layout.grid.is_tiled(x, y)))
  claim 0 <= cells.total((x, y) => Int(plan.is_gap(x, y))) <= cells.most
  claim 0 <= cells.total((x, y) => Int(plan.is_obstacle(x, y))) <= cells.most
  claim cells.total((x, y) => Int(plan.room.has(x, y)))
    == cell_count(layout.whole)
      + cells.total((x, y) => pieces_on(layout.pieces, x, y))
      + cells.total((x, y) => Int(plan.is_tileable(x, y) and not layout.grid.is_tiled(x, y)))
      + cells.total((x, y) => Int(plan.is_gap(x, y)))
      + cells.total((x, y) => Int(plan.is_obstacle(x, y)))

  cells.totals_match(
    (x, y) => grout_on(tileable, layout.grid, x, y),
    (x, y) => Int(plan.is_tileable(x, y) and not layout.grid.is_tiled(x, y)),
  )
  cells.count_is_bounded((x, y) => Int(plan.is_gap(x, y)))
  cells.count_is_bounded((x, y) => Int(plan.is_obstacle(x, y)))
  cells.totals_add(
    (x, y) => layers(layout.whole, x, y),
    (x, y) => pieces_on(layout.pieces, x, y),
    (x, y) => layout.tiles_on(x, y),
  )
  cells.totals_add(
    (x, y) => layout.tiles_on(x, y),
    (x, y) => Int(plan.is_tileable(x, y) and not layout.grid.is_tiled(x, y)),
    (x, y) => Int(plan.is_tileable(x, y)),
  )
  cells.totals_add(
    (x, y) => Int(plan.is_gap(x, y)),
    (x, y) => Int(plan.is_obstacle(x, y)),
    (x, y) => Int(plan.is_gap(x, y) or plan.is_obstacle(x, y)),
  )
  cells.totals_add(
    (x, y) => Int(plan.is_tileable(x, y)),
    (x, y) => Int(plan.is_gap(x, y) or plan.is_obstacle(x, y)),
    (x, y) => Int(plan.room.has(x, y)),
  )
}

// At any position of the grid, the search's measure is the width of the narrowest real piece.
pub proof fn measure_is_true(layout: Layout, tileable: [Rect], spans: [width.Span]) {
  require is_region(tileable), layout.is_laid_on(tileable)
  require width.are_spans_of(spans, tileable, width.narrowest_cut(spans, layout.grid))
  claim layout.narrowest() == width.narrowest_cut(spans, layout.grid)

  // So the check at run time, which only looks at the cut pieces, always passes.
  claim every piece in layout.pieces { piece.width <= layout.grid.whole_width() } by {
    piece_is_no_wider_than_its_tile(piece, layout.grid, tileable)
  }

  measure = width.narrowest_cut(spans, layout.grid)
  prove every piece in layout.pieces { measure <= piece.width } by {
    prove every way: width.Span {
      if way.is_through(piece.parts) { measure <= way.length() }
    } by {
      if way.is_through(piece.parts) {
        width.measure_is_not_too_high(way, piece.parts, piece.tile, tileable, spans, layout.grid)
      }
    }
  }

  if spans.first_where(span => span.cut_width(layout.grid) == measure) is some(span)
      and span.shortest_cut(layout.grid) is some(cut) {
    some_tile_is_as_narrow(layout, tileable, span, cut)
  }
}

proof fn some_tile_is_as_narrow(
  layout: Layout,
  tileable: [Rect],
  span: width.Span,
  cut: width.Cut,
) {
  require layout.is_laid_on(tileable), span.is_through(tileable), span.has_cut(layout.grid, cut)
  claim layout.narrowest() <= cut.length

  (x, y) = span.first_cell(cut, tileable, layout.grid)
  prove layout.tiles_on(x, y) > 0
  if layout.pieces.first_where(piece => layers(piece.parts, x, y) > 0) is some(piece) {
    width.measure_is_not_too_low(span, cut, piece.parts, piece.tile, tileable, layout.grid)
  } else if layout.whole.first_where(tile => tile.holds(x, y)) is some(tile) {
    prove every u: Int, v: Int {
      if tile.holds(u, v) {
        layers(layout.whole, u, v) > 0 and pieces_on(layout.pieces, u, v) >= 0
      }
    }

    width.measure_is_not_too_low(span, cut, [tile], tile, tileable, layout.grid)
    width.ways_through_a_rectangle(tile)
  } else {
    prove pieces_on(layout.pieces, x, y) == 0
  }
}

proof fn every_grid_meets_a_real_floor(plan: Plan) {
  claim if has_room_for_tile(plan) {
    every tiles: Grid {
      if is_position(plan, tiles) { meets_floor(tiles, plan) }
    }
  }

  prove every left: Coordinate, bottom: Coordinate, tiles: Grid {
    if is_position(plan, tiles) and every x in left..left + plan.joint + 1 {
      every y in bottom..bottom + plan.joint + 1 { plan.is_tileable(x, y) }
    } {
      meets_floor(tiles, plan)
    }
  } by {
    y = tiles.rows.next_tiled(bottom)
    x = tiles.course_at(y).next_tiled(left)
    prove tiles.is_tiled(x, y)
  }
}

proof fn no_row_drifts(plan: Plan, tiles: Grid) {
  require is_position(plan, tiles)
  claim every tile: Rect {
    if tiles.is_tile(tile) {
      is_in_pattern(tile, plan, tiles.columns.offset, tiles.rows.offset)
    }
  } by {
    if tiles.is_tile(tile) {
      (column, row) = tiles.indexes_of(tile)
      (count, pitch, rise) = (plan.shifts.size + 1, tiles.columns.pitch(), tiles.rows.pitch())
      (repeats, at) = (row.floor_div(count), row.floor_mod(count))
      shift = ([0] + plan.shifts)[at]
      remainder_is(tile.bottom - tiles.rows.offset, plan.repeat_height(), repeats, at * rise)
      remainder_is(tile.left - tiles.columns.offset - shift, pitch, column, 0)
    }
  }
}

proof fn remainder_is(distance: Int, repeat: Int, times: Int, rest: Int) {
  require distance == times * repeat + rest, 0 <= rest < repeat
  claim distance.floor_mod(repeat) == rest
}

proof fn is_bare_if_it_misses_the_floor(plan: Plan, tileable: [Rect], layout: Layout) {
  require layout.is_laid_on(tileable)
  require every x: Int, y: Int { layers(tileable, x, y) == Int(plan.is_tileable(x, y)) }
  claim meets_floor(layout.grid, plan) == (layout.whole.size > 0 or layout.pieces.size > 0)

  if layout.whole.first() is some(tile) {
    prove layers(layout.whole, tile.left, tile.bottom) > 0
      and pieces_on(layout.pieces, tile.left, tile.bottom) >= 0
  } else if layout.pieces.first() is some(piece) {
    (x, y) = (piece.parts[0].left, piece.parts[0].bottom)
    prove pieces_on(layout.pieces, x, y) > 0
  }
}

proof fn piece_is_no_wider_than_its_tile(piece: Piece, tiles: Grid, tileable: [Rect]) {
  require tiles.is_tile(piece.tile), is_cut_from(piece.parts, piece.tile, tileable)
  claim piece.width <= tiles.whole_width()
}

proof fn whole_tiles_are_on_the_floor(layout: Layout, tileable: [Rect]) {
  require layout.is_laid_on(tileable)
  claim every tile in layout.whole {
    every x: Int, y: Int {
      if tile.holds(x, y) { layers(tileable, x, y) > 0 }
    }
  }

  prove every x: Int, y: Int { pieces_on(layout.pieces, x, y) >= 0 }
}

// What the search proves by its measure is true of the real pieces.
proof fn no_layout_is_wider(plan: Plan, tileable: [Rect], spans: [width.Span], layout: Layout) {
  require is_region(tileable), layout.is_laid_on(tileable), is_position(plan, layout.grid)
  require width.are_spans_of(spans, tileable, width.narrowest_cut(spans, layout.grid))
  require search.is_limit(width.narrowest_cut(spans, layout.grid), plan, spans)
  claim every other: Layout {
    if other.is_laid_on(tileable) and is_position(plan, other.grid) {
      other.narrowest() <= layout.narrowest()
    }
  } by {
    if other.is_laid_on(tileable) and is_position(plan, other.grid) {
      measure_is_true(other, tileable, spans)
      measure_is_true(layout, tileable, spans)  // Both sides of the search's comparison are real.
    }
  }
}
