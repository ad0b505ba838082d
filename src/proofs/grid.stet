// Lemmas about the grid.
part of grid

// From the start of one tile to the start of the next, there's just that tile and one joint.
pub proof fn one_repeat(axis: Axis, index: Int) {
  require Int.min_value() <= index <= Int.max_value()
  claim axis.edge(index + 1) == axis.edge(index) + axis.tile + axis.joint
  claim axis.is_tile(axis.edge(index), axis.edge(index) + axis.tile)
  claim every at in axis.edge(index)..axis.edge(index + 1) {
    axis.is_tiled(at) == (at < axis.edge(index) + axis.tile)
  }
}

// A row has the same columns all the way up, and so does the joint above it.
pub proof fn one_row(grid: Grid, row: Index) {
  claim every y in grid.rows.edge(row)..grid.rows.edge(row + 1) {
    grid.course_at(y) == grid.course(row)
  }
}

// The first row, from `lowest` up, that's the same row of the pattern as this one.
pub spec fn Grid.first_like(self, row: Int, lowest: Int) -> Int {
  opaque

  claim lowest <= result <= lowest + @shifts.size and @course(result) == @course(row)
  claim if lowest <= row { result <= row }

  twin = lowest + (row - lowest).floor_mod(@shifts.size + 1)
  prove twin.floor_mod(@shifts.size + 1) == row.floor_mod(@shifts.size + 1) by {
    cases @shifts.size
  }

  twin
}

// How many of the rectangle's cells are on a tile, and lower than `top`.
spec fn Grid.tiled_below(self, rect: Rect, top: Int) -> Int {
  opaque

  claim 0 <= result <= cells.most

  proof cells.count_is_bounded((x, y) => Int(rect.holds(x, y) and y < top and @is_tiled(x, y)))

  cells.total((x, y) => Int(rect.holds(x, y) and y < top and @is_tiled(x, y)))
}

proof fn rows_have_every_tile(grid: Grid, rect: Rect) {
  spec bottom = grid.rows.edge(grid.rows.first_after(rect.bottom))
  spec top = grid.rows.edge(grid.rows.last_before(rect.top) + 1)
  claim grid.tiled_below(rect, bottom) == 0
  claim grid.tiled_below(rect, top)
    == cells.total((x, y) => Int(rect.holds(x, y) and grid.is_tiled(x, y)))

  cells.total_of_steps(
    (x, y) => Int(rect.holds(x, y) and y < bottom and grid.is_tiled(x, y)),
    _ => 0,
    _ => 0,
  )
}

proof fn row_adds_its_tiles(grid: Grid, rect: Rect, row: Index) {
  spec (columns, start, next) = (grid.course(row), grid.rows.edge(row), grid.rows.edge(row + 1))

  require not rect.is_empty(), start < rect.top, rect.bottom < start + grid.rows.tile

  claim grid.tiled_below(rect, next)
    == grid.tiled_below(rect, start)
      + (columns.tile_before(rect.right) - columns.tile_before(rect.left)) * grid.rows.length_kept(
        row, rect.bottom, rect.top,
      )

  band = Rect {
    ..rect,
    bottom: max(start, rect.bottom),
    top: min(start + grid.rows.tile, rect.top),
  }

  one_repeat(grid.rows, row)
  one_row(grid, row)
  tiled_cells_multiply(columns, band)
  cells.totals_add(
    (x, y) => Int(rect.holds(x, y) and y < start and grid.is_tiled(x, y)),
    (x, y) => Int(band.holds(x, y) and columns.is_tiled(x)),
    (x, y) => Int(rect.holds(x, y) and y < next and grid.is_tiled(x, y)),
  )
}

proof fn tiled_cells_multiply(columns: Axis, band: Rect) {
  require not band.is_empty()
  claim cells.total((x, y) => Int(band.holds(x, y) and columns.is_tiled(x)))
    == (columns.tile_before(band.right) - columns.tile_before(band.left)) * (band.top - band.bottom)

  prove every x in band.left..band.right {
    columns.tile_before(x + 1) == columns.tile_before(x) + Int(columns.is_tiled(x))
  }

  cells.total_of_steps(
    (x, y) => Int(band.holds(x, y) and columns.is_tiled(x)),
    x => columns.tile_before(max(band.left, min(x, band.right))),
    y => max(band.bottom, min(y, band.top)),
  )
}

// The column and the row of a tile.
pub spec fn Grid.indexes_of(self, tile: Rect) -> (Int, Int) {
  opaque

  require @is_tile(tile)
  claim result.0.abs() <= max_index and result.1.abs() <= max_index
  claim @is_tile_at(tile, result.0, result.1)

  row = @rows.index_at(tile.bottom)
  proof tiles_are_apart(@rows, tile.bottom, tile.bottom, tile.top)
  proof tiles_are_apart(@course(row), tile.left, tile.left, tile.right)
  (@course(row).index_at(tile.left), row)
}

pub spec fn Grid.is_tile_at(self, tile: Rect, column: Int, row: Int) -> Bool {
  tile.left == @course(row).edge(column)
    and tile.right == tile.left + @columns.tile
    and tile.bottom == @rows.edge(row)
    and tile.top == tile.bottom + @rows.tile
}

// A tile is where its cells say that it is.
pub proof fn tiles_are_apart(axis: Axis, at: Coordinate, start: Int, end: Int) {
  claim if axis.is_tile(start, end) and start <= at < end {
    start == axis.edge(axis.index_at(at)) and end == start + axis.tile
  }
}

// A cell of the tile at this column and row is on no other tile.
pub proof fn one_tile_holds(grid: Grid, column: Index, row: Index, x: Coordinate, y: Coordinate) {
  require 0 <= x - grid.course(row).edge(column) < grid.columns.tile
  require 0 <= y - grid.rows.edge(row) < grid.rows.tile
  claim grid.is_tiled(x, y)
  claim every tile: Rect {
    if grid.is_tile(tile) and tile.holds(x, y) { grid.is_tile_at(tile, column, row) }
  } by {
    tiles_are_apart(grid.rows, y, tile.bottom, tile.top)
    tiles_are_apart(grid.course(row), x, tile.left, tile.right)
  }

  one_row(grid, row)
  one_repeat(grid.course(row), column)
}

// The first cell from here on that's on a tile.
pub spec fn Axis.next_tiled(self, from: Coordinate) -> Int {
  opaque

  claim from <= result <= from + @joint and @is_tiled(result)

  index = @index_at(from + @joint)
  proof one_repeat(self, index)
  max(from, @edge(index))
}

pub proof fn tiles_are_in_order(axis: Axis, first: Int, index: Int, last: Int) {
  require first <= index <= last
  claim axis.edge(first) <= axis.edge(index) <= axis.edge(last)
}
