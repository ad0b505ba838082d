// Lemmas for the claims in search.stet.
part of search

// The span is wider than a joint, so some tile of the other direction always lies on it.
proof fn cut_is_unavoidable(
  floor: [Span],
  span: Span,
  direction: Direction,
  axis: Axis,
  stretch: Stretch,
  length: Int,
) {
  require floor.has(span), not is_avoidable(span, axis.joint)
  require stretch_of(span, direction) == stretch
  require axis.shortest_cut(stretch.from, stretch.to) == length
  claim every grid: Grid {
    if is_part_of(axis, direction, grid) { narrowest_cut(floor, grid) <= length }
  } by {
    if is_part_of(axis, direction, grid)
        and axis.shortest_tile(stretch.from, stretch.to) is some(index) {
      if span is :across(strip) and grid.rows.first_between(strip.bottom, strip.top) is some(row) {
        no_tile_is_cut_shorter(floor, span, grid, index, row)
      }

      if span is :up(strip)
          and grid.course(index).first_between(strip.left, strip.right) is some(column) {
        no_tile_is_cut_shorter(floor, span, grid, column, index)
      }
    }
  }
}
