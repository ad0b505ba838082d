// Lemmas about the grid.
part of grid

// From the start of one tile to the start of the next, there's just that tile and one joint.
pub proof fn one_repeat(axis: Axis, index: Int) {
  require Int.min_value() <= index <= Int.max_value()
  claim axis.edge(index + 1) == axis.edge(index) + axis.tile + axis.joint
  claim axis.is_tile(axis.edge(index), axis.edge(index) + axis.tile)
  claim every at in axis.edge(index)..axis.edge(index + 1) {
    axis.is_tiled(at) == (at < axis.edge(index) + axis.tile)
  }
}

proof fn tiled_cells_multiply(grid: Grid, rect: Rect) {
  require not rect.is_empty()
  claim cells.total((x, y) => Int(rect.holds(x, y) and grid.is_tiled(x, y)))
    == (grid.columns.tile_before(rect.right) - grid.columns.tile_before(rect.left))
      * (grid.rows.tile_before(rect.top) - grid.rows.tile_before(rect.bottom))

  prove every x in rect.left..rect.right {
    grid.columns.tile_before(x + 1) == grid.columns.tile_before(x) + Int(grid.columns.is_tiled(x))
  }

  // And likewise from bottom to top.
  prove every y in rect.bottom..rect.top {
    grid.rows.tile_before(y + 1) == grid.rows.tile_before(y) + Int(grid.rows.is_tiled(y))
  }

  cells.total_of_steps(
    (x, y) => Int(rect.holds(x, y) and grid.is_tiled(x, y)),
    x => grid.columns.tile_before(max(rect.left, min(x, rect.right))),
    y => grid.rows.tile_before(max(rect.bottom, min(y, rect.top))),
  )
}

// A tile is where its cells say that it is.
pub proof fn tiles_are_apart(axis: Axis, at: Coordinate, start: Int, end: Int) {
  claim if axis.is_tile(start, end) and start <= at < end {
    start == axis.edge(axis.index_at(at)) and end == start + axis.tile
  }
}

pub proof fn no_tile_is_cut_shorter(
  axis: Axis,
  start: Int,
  end: Int,
  from: Coordinate,
  to: Coordinate,
) {
  spec kept = min(end, to) - max(start, from)
  claim if axis.is_tile(start, end) and kept > 0 {
    axis.shortest_cut(from, to) is some(length) and length <= kept
  }

  if axis.is_tile(start, end) and kept > 0 {
    at = max(start, from)
    prove axis.length_kept(axis.index_at(at), from, to) == kept
  }
}

// The first cell of the shortest cut between `from` and `to`.
pub spec fn Axis.shortest_at(self, from: Coordinate, to: Coordinate) -> Int {
  opaque

  require @shortest_cut(from, to) is not none
  claim from <= result < to and @is_tiled(result)
  claim every start: Int, end: Int {
    if @is_tile(start, end) and start <= result < end {
      result == max(start, from) and @shortest_cut(from, to) == min(end, to) - result
    }
  }

  (first, last) = (@index_at(from + @joint), @index_at(to - 1))
  index = if @shortest_cut(from, to) == @length_kept(first, from, to) { first } else { last }
  at = max(@edge(index), from)
  proof one_repeat(self, index)
  proof tiles_are_apart(self, at, @edge(index), @edge(index) + @tile)
  prove every start: Int, end: Int {
    if @is_tile(start, end) and start <= at < end { start == @edge(index) and end == start + @tile }
  } by {
    tiles_are_apart(self, at, start, end)
  }

  at
}

// The first cell from here on that's on a tile.
pub spec fn Axis.next_tiled(self, from: Coordinate) -> Int {
  opaque

  claim from <= result <= from + @joint and @is_tiled(result)

  index = @index_at(from + @joint)
  proof one_repeat(self, index)
  max(from, @edge(index))
}

pub proof fn tiles_are_in_order(axis: Axis, first: Int, index: Int, last: Int) {
  require first <= index <= last
  claim axis.edge(first) <= axis.edge(index) <= axis.edge(last)
}
