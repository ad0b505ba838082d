// An endless grid of tiles and joints, whose rows may be staggered.
import ./cells
import ./plan { Length, Plan, Shift, Shifts, Side, max_length, max_shifts }
import ./rect { Coordinate, Rect }

part proofs/grid

// This has room for one repeat of the tallest pattern.
pub type Offset = Int where 0 <= it <= (max_shifts + 1) * 2 * max_length

// The grid in one direction. Tile 0 starts at the offset, and a joint follows each tile.
pub data Axis { tile: Side, joint: Length, offset: Offset }

// Row 0 is the first of the pattern, and `columns` are that row's.
pub data Grid { columns: Axis, rows: Axis, shifts: Shifts = [] }
  where columns.offset <= 2 * max_length

// The plan's grid, with a tile of its pattern's first row at x, y.
pub fn grid_at(plan: Plan, x: Offset, y: Offset) -> Grid {
  Grid {
    columns: Axis { tile: plan.tile_width, joint: plan.joint, offset: x },
    rows: Axis { tile: plan.tile_height, joint: plan.joint, offset: y },
    shifts: plan.shifts,
  }
}

// No tile that's within the range of a Coordinate is further than this from tile 0.
pub const max_index = 300_000_000

pub type Index = Int where -max_index <= it <= max_index

// Where a tile starts.
pub spec fn Axis.edge(self, index: Int) -> Int { @offset + index * (@tile + @joint) }

// Whether the cell that starts here is on a tile, and not in a joint.
pub spec fn Axis.is_tiled(self, at: Int) -> Bool {
  opaque
  any index: Int { @edge(index) <= at < @edge(index) + @tile }
}

pub spec fn Axis.is_tile(self, from: Int, to: Int) -> Bool {
  opaque
  any index: Int { from == @edge(index) and to == from + @tile }
}

// A course is the columns of one row. This is `columns_in` for claims.
pub spec fn Grid.course(self, row: Int) -> Axis {
  opaque

  claim result.tile == @columns.tile and result.joint == @columns.joint
  claim if @shifts.size == 0 { result == @columns }

  pattern_row = row.floor_mod(@shifts.size + 1)
  Axis {
    ..@columns,
    offset: @columns.offset + if pattern_row == 0 { 0 } else { @shifts[pattern_row - 1] },
  }
}

// The course of the row that's at this height.
pub spec fn Grid.course_at(self, y: Int) -> Axis { @course(@rows.index_at(y)) }

pub spec fn Grid.is_tiled(self, x: Int, y: Int) -> Bool {
  @course_at(y).is_tiled(x) and @rows.is_tiled(y)
}

pub spec fn Grid.is_tile(self, rect: Rect) -> Bool {
  @course_at(rect.bottom).is_tile(rect.left, rect.right) and @rows.is_tile(rect.bottom, rect.top)
}

// A whole tile is as wide as its shorter side.
pub spec fn Grid.whole_width(self) -> Int { min(@columns.tile, @rows.tile) }

pub fn Axis.pitch(self) -> Int { @tile + @joint }

pub fn Axis.start(self, index: Int) -> Int {
  claim result == @edge(index)

  @offset + index * @pitch()
}

// The first tile that reaches past `from`.
pub fn Axis.first_after(self, from: Coordinate) -> Index {
  claim @edge(result - 1) + @tile <= from < @edge(result) + @tile
  claim every at in from..@edge(result) { not @is_tiled(at) }

  (from - @offset + @joint).floor_div(@pitch())
}

// The last tile that starts before `to`.
pub fn Axis.last_before(self, to: Coordinate) -> Index {
  claim @edge(result) < to <= @edge(result + 1)

  (to - @offset - 1).floor_div(@pitch())
}

// Where the first tile starts that doesn't start before `from`.
pub fn Axis.start_from(self, from: Coordinate) -> Int {
  claim from <= result < from + @tile + @joint and @is_tile(result, result + @tile)

  @start(@last_before(from) + 1)
}

// How much of a tile lies between `from` and `to`. It's 0 or less if none does.
pub spec fn Axis.length_kept(self, index: Int, from: Int, to: Int) -> Int {
  start = @offset + index * (@tile + @joint)
  min(start + @tile, to) - max(start, from)
}

// The same, for a tile that's near enough for the program to work with.
pub fn Axis.length_between(self, index: Index, from: Coordinate, to: Coordinate) -> Int {
  claim result == @length_kept(index, from, to)

  start = @offset + index * (@tile + @joint)
  min(start + @tile, to) - max(start, from)
}

// The first tile that has some length between `from` and `to`, or none if there's only a joint
// there.
pub fn Axis.first_between(self, from: Coordinate, to: Coordinate) -> Index? {
  claim never panics
  claim if to - from > @joint { result is not none }
  claim if result is some(index) { @length_kept(index, from, to) > 0 }
  claim every other: Int {
    if @length_kept(other, from, to) > 0 { result is some(index) and index <= other }
  }

  index = @first_after(from)
  if from < to and @start(index) < to { index } else { none }
}

// The tile that has the shortest length between `from` and `to`, or none if there's only a joint
// there.
pub fn Axis.shortest_tile(self, from: Coordinate, to: Coordinate) -> Index? {
  claim never panics
  claim if to - from > @joint { result is not none }
  claim if result is some(index) { @length_kept(index, from, to) > 0 }

  claim every other: Int {
    if @length_kept(other, from, to) > 0 {
      result is some(index) and @length_kept(index, from, to) <= @length_kept(other, from, to)
    }
  }

  first = @first_after(from)
  last = @last_before(to)
  if to <= from or last < first { return none }

  // The tiles between these two are whole.
  if @length_between(first, from, to) <= @length_between(last, from, to) { first } else { last }
}

// The shortest length of tile between `from` and `to`, or none if there's only a joint there.
pub fn Axis.shortest_cut(self, from: Coordinate, to: Coordinate) -> Int? {
  claim never panics
  claim if to - from > @joint { result is not none }
  claim if result is some(length) {
    0 < length <= @tile and any index: Int { @length_kept(index, from, to) == length }
  }

  claim every index: Int {
    if @length_kept(index, from, to) > 0 {
      result is some(length) and length <= @length_kept(index, from, to)
    }
  }

  @length_between(try @shortest_tile(from, to), from, to)
}

// The tile that reaches all the way from `from` to `to`, if one does.
pub fn Axis.tile_over(self, from: Coordinate, to: Coordinate) -> Index? {
  claim never panics
  claim every index: Int {
    (result == index) == (0 < to - from == @length_kept(index, from, to))
  }

  index = @first_after(from)
  if from < to and @length_between(index, from, to) == to - from { index } else { none }
}

// The total length of tile between `from` and `to`.
fn Axis.tiled_length(self, from: Coordinate, to: Coordinate) -> Int {
  claim result == @tile_before(to) - @tile_before(from)

  @tiled_up_to(to) - @tiled_up_to(from)
}

fn Axis.tiled_up_to(self, end: Coordinate) -> Int {
  claim never panics
  claim result == @tile_before(end) and result.abs() <= 1_000_000_000

  distance = end - @offset
  distance.floor_div(@pitch()) * @tile + min(distance.floor_mod(@pitch()), @tile)
}

// The length of tile from the offset to `end`. It's negative if `end` comes first.
spec fn Axis.tile_before(self, end: Int) -> Int {
  opaque
  index = @index_at(end)
  index * @tile + min(end - @edge(index), @tile)
}

// The tile that holds this cell, or that's just before its joint.
spec fn Axis.index_at(self, at: Int) -> Int {
  claim @edge(result) <= at < @edge(result + 1)

  (at - @offset).floor_div(@tile + @joint)
}

pub fn Grid.is_staggered(self) -> Bool { not @shifts.is_empty() }

// How many rows its pattern has.
pub fn Grid.pattern_size(self) -> Int { @shifts.size + 1 }

// How far apart the repeats of its pattern are, across and up.
pub fn Grid.repeat_width(self) -> Offset { @columns.pitch() }

pub fn Grid.repeat_height(self) -> Offset { @pattern_size() * @rows.pitch() }

// Which row of the pattern this is, counting from 0.
pub fn Grid.pattern_row_of(self, row: Int) -> Int {
  claim result == row.floor_mod(@shifts.size + 1)

  // Laying a floor asks this for each of millions of tiles, so straight rows are spared the
  // division.
  if @is_staggered() { row.floor_mod(@pattern_size()) } else { 0 }
}

pub fn Grid.columns_in(self, row: Int) -> Axis {
  claim never panics
  claim result == @course(row)

  pattern_row = @pattern_row_of(row)
  shift: Shift = if pattern_row == 0 { 0 } else { @shifts[pattern_row - 1] }
  Axis { ..@columns, offset: @columns.offset + shift }
}

pub fn Grid.tile(self, column: Int, row: Int) -> Rect {
  proved require @course(row).edge(column).abs() <= 5 * max_length
    and @rows.edge(row).abs() <= 5 * max_length
  claim never panics
  claim result.left == @course(row).edge(column) and result.right == result.left + @columns.tile
  claim result.bottom == @rows.edge(row) and result.top == result.bottom + @rows.tile

  left = @columns_in(row).start(column)
  bottom = @rows.start(row)
  Rect { left, bottom, right: left + @columns.tile, top: bottom + @rows.tile }
}

// The area of the joints in a rectangle.
pub fn Grid.grout_in(self, rect: Rect) -> Int {
  proved require not rect.is_empty()
  claim never panics
  claim result == @grout_cells(rect)

  proof cells.count_is_bounded((x, y) => Int(rect.holds(x, y) and @is_tiled(x, y)))
  proof cells.totals_add(
    (x, y) => Int(rect.holds(x, y) and @is_tiled(x, y)),
    (x, y) => Int(rect.holds(x, y) and not @is_tiled(x, y)),
    (x, y) => Int(rect.holds(x, y)),
  )
  rect.area() - @tiled_area(rect)
}

fn Grid.tiled_area(self, rect: Rect) -> Int {
  proved require not rect.is_empty()
  claim never panics
  claim result == cells.total((x, y) => Int(rect.holds(x, y) and @is_tiled(x, y)))

  (first, last) = (@rows.first_after(rect.bottom), @rows.last_before(rect.top))
  proof rows_have_every_tile(self, rect)
  var area = 0
  for row in first..last + 1 {
    invariant area == @tiled_below(rect, @rows.edge(row))

    proof row_adds_its_tiles(self, rect, row)
    area += @columns_in(row).tiled_length(rect.left, rect.right)
      * @rows.length_between(row, rect.bottom, rect.top)
  }

  area
}

pub spec fn Grid.grout_cells(self, rect: Rect) -> Int {
  claim result >= 0

  proof cells.count_is_bounded((x, y) => Int(rect.holds(x, y) and not @is_tiled(x, y)))

  cells.total((x, y) => Int(rect.holds(x, y) and not @is_tiled(x, y)))
}
