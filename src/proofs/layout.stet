// Lemmas for the claims in layout.stet.
part of layout

proof fn whole_tiles_count_cells(whole: [Rect], grid: Grid) {
  require are_whole(whole, grid)
  claim cell_count(whole) == whole.size * grid.columns.tile * grid.rows.tile

  region.areas_count_cells(whole)
  prove every tile in whole { tile.area() == grid.columns.tile * grid.rows.tile }
  sum_bounds(
    whole,
    tile => tile.area(),
    grid.columns.tile * grid.rows.tile,
    grid.columns.tile * grid.rows.tile,
  )
}

proof fn pieces_count_cells(pieces: [Piece]) {
  claim pieces.sum(piece => cell_count(piece.parts))
    == cells.total((x, y) => pieces_on(pieces, x, y))

  if pieces.last() is some(last) {
    others = pieces[..pieces.size - 1]
    pieces_count_cells(others)
    cells.totals_add(
      (x, y) => pieces_on(others, x, y),
      (x, y) => layers(last.parts, x, y),
      (x, y) => pieces_on(pieces, x, y),
    )
  } else {
    cells.total_of_nothing((x, y) => pieces_on(pieces, x, y))
  }
}

proof fn grout_counts_cells(floor: [Rect], grid: Grid) {
  claim floor.sum(rect => grid.grout_cells(rect))
    == cells.total((x, y) => grout_on(floor, grid, x, y))

  if floor.last() is some(last) {
    others = floor[..floor.size - 1]
    grout_counts_cells(others, grid)
    cells.totals_add(
      (x, y) => grout_on(others, grid, x, y),
      (x, y) => Int(last.holds(x, y) and not grid.is_tiled(x, y)),
      (x, y) => grout_on(floor, grid, x, y),
    )
  } else {
    cells.total_of_nothing((x, y) => grout_on(floor, grid, x, y))
  }
}

proof fn uses_add_up(plan: Plan, layout: Layout) {
  require every x: Int, y: Int {
    layout.tiles_on(x, y) == Int(plan.is_tileable(x, y) and layout.grid.is_tiled(x, y))
  }

  claim cells.total((x, y) => Int(plan.room.has(x, y)))
    == cell_count(layout.whole)
      + cells.total((x, y) => pieces_on(layout.pieces, x, y))
      + cells.total((x, y) => Int(plan.is_tileable(x, y) and not layout.grid.is_tiled(x, y)))
      + cells.total((x, y) => Int(plan.is_gap(x, y)))
      + cells.total((x, y) => Int(plan.is_obstacle(x, y)))

  cells.totals_add(
    (x, y) => layers(layout.whole, x, y),
    (x, y) => pieces_on(layout.pieces, x, y),
    (x, y) => layout.tiles_on(x, y),
  )
  cells.totals_add(
    (x, y) => layout.tiles_on(x, y),
    (x, y) => Int(plan.is_tileable(x, y) and not layout.grid.is_tiled(x, y)),
    (x, y) => Int(plan.is_tileable(x, y)),
  )
  cells.totals_add(
    (x, y) => Int(plan.is_gap(x, y)),
    (x, y) => Int(plan.is_obstacle(x, y)),
    (x, y) => Int(plan.is_gap(x, y) or plan.is_obstacle(x, y)),
  )
  cells.totals_add(
    (x, y) => Int(plan.is_tileable(x, y)),
    (x, y) => Int(plan.is_gap(x, y) or plan.is_obstacle(x, y)),
    (x, y) => Int(plan.room.has(x, y)),
  )
}
