// Why a way through a piece of tile is a way through the floor as the grid cuts it, and the other
// way around. That's what lets the search measure the floor and not the pieces.
part of width

// No way through a piece is shorter than the search's measure.
pub proof fn measure_is_not_too_high(
  way: Span,
  piece: [Rect],
  tile: Rect,
  tileable: [Rect],
  found: [Span],
  tiles: Grid,
) {
  require tiles.is_tile(tile), is_part_of(piece, tile, tileable), way.is_through(piece)
  require are_spans_of(found, tileable, narrowest_cut(found, tiles))
  claim narrowest_cut(found, tiles) <= way.length()

  unfold way.is_through(piece)
  (column, row) = tiles.indexes_of(tile)

  if way is :across(segment) {
    y = segment.bottom
    prove region.is_segment(piece, segment.left, segment.right, y)
    prove layers(piece, segment.left, y) > 0 and layers(piece, segment.right - 1, y) > 0
    region.neighbors_go_together(piece, tile, tileable, segment.right - 1, y, segment.right, y)
    region.neighbors_go_together(piece, tile, tileable, segment.left, y, segment.left - 1, y)
    if found.first_where(span => span is :across(strip) and strip.holds(segment.left, y))
          is some(span)
        and span is :across(strip) {
      prove region.is_segment(tileable, strip.left, strip.right, y)

      // The segment is just the part of that strip that's in the tile.
      prove max(tile.left, strip.left) == segment.left
        and min(tile.right, strip.right) == segment.right

      // So the tile meets the strip both ways, and the search saw a cut that's no longer.
      prove span.length_in(tiles, column, row) == way.length()
      no_tile_is_cut_shorter(found, span, tiles, column, row)
    }
  }

  // These steps mirror those above.
  if way is :up(segment) {
    x = segment.left
    prove region.is_upright_segment(piece, x, segment.bottom, segment.top)
    prove layers(piece, x, segment.bottom) > 0 and layers(piece, x, segment.top - 1) > 0
    region.neighbors_go_together(piece, tile, tileable, x, segment.top - 1, x, segment.top)
    region.neighbors_go_together(piece, tile, tileable, x, segment.bottom, x, segment.bottom - 1)
    if found.first_where(span => span is :up(strip) and strip.holds(x, segment.bottom))
          is some(span)
        and span is :up(strip) {
      unfold span.is_through(tileable)
      prove region.is_upright_segment(tileable, x, strip.bottom, strip.top)

      // The same, from bottom to top.
      prove max(tile.bottom, strip.bottom) == segment.bottom
        and min(tile.top, strip.top) == segment.top

      // So the tile meets the strip both ways, and the search saw a cut that's no longer.
      prove span.length_in(tiles, column, row) == way.length()
      no_tile_is_cut_shorter(found, span, tiles, column, row)
    }
  }

  if way is :neck(box, width) {
    neck_of_piece_is_in_floor(box, piece, tile, tileable)
    prove way.length_in(tiles, column, row) == width
    if width < narrowest_cut(found, tiles) {
      no_tile_is_cut_shorter(found, way, tiles, column, row)
    }
  }
}

proof fn no_tile_is_cut_shorter(found: [Span], span: Span, tiles: Grid, column: Index, row: Index) {
  require found.has(span)
  claim if span.length_in(tiles, column, row) is some(length) {
    narrowest_cut(found, tiles) <= length
  }
}

proof fn neck_of_piece_is_in_floor(box: Rect, piece: [Rect], tile: Rect, tileable: [Rect]) {
  require is_part_of(piece, tile, tileable), is_neck(box, piece)
  claim is_neck(box, tileable)
    and tile.holds(box.left, box.bottom)
    and tile.holds(box.right - 1, box.top - 1)

  (left, bottom, right, top) = (box.left, box.bottom, box.right - 1, box.top - 1)
  prove every x: Int, y: Int {
    if layers(piece, x, y) > 0 { tile.holds(x, y) and layers(tileable, x, y) > 0 }
  }

  if is_full_but(box, piece, left, right) {
    region.neighbors_go_together(piece, tile, tileable, left + 1, bottom, left, bottom)
    region.neighbors_go_together(piece, tile, tileable, right - 1, top, right, top)
  } else {
    region.neighbors_go_together(piece, tile, tileable, right - 1, bottom, right, bottom)
    region.neighbors_go_together(piece, tile, tileable, left + 1, top, left, top)
  }
}

// The first cell of the floor that the span has in the cut's tile.
pub spec fn Span.first_cell(self, cut: Cut, tileable: [Rect], tiles: Grid) -> (Int, Int) {
  require @is_through(tileable), @has_cut(tiles, cut)
  claim layers(tileable, result.0, result.1) > 0 and tiles.is_tiled(result.0, result.1)
  claim every tile: Rect {
    if tiles.is_tile(tile) and tile.holds(result.0, result.1) {
      tiles.is_tile_at(tile, cut.column, cut.row)
    }
  }

  proof unfold @is_through(tileable)

  box = @box()
  x = max(box.left, tiles.course(cut.row).edge(cut.column))
  y = if self is :neck(_, _) and layers(tileable, box.left, box.bottom) == 0 {
    box.top - 1
  } else {
    max(box.bottom, tiles.rows.edge(cut.row))
  }

  proof grid.one_tile_holds(tiles, cut.column, cut.row, x, y)
  (x, y)
}

// The piece there has a way through it that's just as long as the search's measure of the span.
pub proof fn measure_is_not_too_low(
  span: Span,
  cut: Cut,
  piece: [Rect],
  tile: Rect,
  tileable: [Rect],
  tiles: Grid,
) {
  require span.is_through(tileable), span.has_cut(tiles, cut)
  require tiles.is_tile(tile), is_part_of(piece, tile, tileable)
  require layers(
    piece,
    span.first_cell(cut, tileable, tiles).0,
    span.first_cell(cut, tileable, tiles).1,
  ) > 0
  claim any way: Span { way.is_through(piece) and way.length() == cut.length }

  (x, y) = span.first_cell(cut, tileable, tiles)
  prove every u: Int, v: Int {
    if layers(piece, u, v) > 0 { tile.holds(u, v) and layers(tileable, u, v) > 0 }
  }

  prove tile.holds(x, y) and tiles.is_tile_at(tile, cut.column, cut.row)
  if span is :across(strip) {
    segment = Rect { left: x, bottom: y, right: min(tile.right, strip.right), top: y + 1 }
    region.has_all_or_none(piece, tile, tileable, segment)
    prove Span.across(segment).is_through(piece) and cut.length == Span.across(segment).length()
  }

  if span is :up(strip) {
    segment = Rect { left: x, bottom: y, right: x + 1, top: min(tile.top, strip.top) }
    region.has_all_or_none(piece, tile, tileable, segment)
    prove region.is_upright_segment(piece, x, segment.bottom, segment.top)

    // As above, that segment is the way through the piece.
    prove Span.up(segment).is_through(piece) and cut.length == Span.up(segment).length()
  }

  if span is :neck(box, _) {
    neck_of_floor_is_in_piece(box, piece, tile, tileable)

    // Here it's the neck itself.
    prove span.is_through(piece) and cut.length == span.length()
  }
}

// The floor in a neck is two rectangles that meet, so a piece that has some of it has it all.
proof fn neck_of_floor_is_in_piece(box: Rect, piece: [Rect], tile: Rect, tileable: [Rect]) {
  require is_part_of(piece, tile, tileable), is_neck(box, tileable)
  require tile.holds(box.left, box.bottom), tile.holds(box.right - 1, box.top - 1)
  require layers(piece, box.left, box.bottom) > 0 or layers(piece, box.left, box.top - 1) > 0
  claim is_neck(box, piece)

  (left, bottom, right, top) = (box.left, box.bottom, box.right - 1, box.top - 1)

  if is_full_but(box, tileable, left, right) {
    region.has_all_or_none(piece, tile, tileable, Rect { ..box, bottom: bottom + 1, right })
    region.has_all_or_none(piece, tile, tileable, Rect { ..box, left: left + 1, top })
    region.neighbors_go_together(piece, tile, tileable, left + 1, bottom + 1, left + 1, bottom)
    region.neighbors_go_together(piece, tile, tileable, left, bottom + 1, left + 1, bottom + 1)
  } else {
    region.has_all_or_none(piece, tile, tileable, Rect { ..box, right, top })
    region.has_all_or_none(piece, tile, tileable, Rect {
      ..box,
      left: left + 1,
      bottom: bottom + 1,
    })

    region.neighbors_go_together(piece, tile, tileable, left + 1, bottom, left + 1, bottom + 1)
    region.neighbors_go_together(piece, tile, tileable, left, bottom + 1, left + 1, bottom + 1)
  }
}

pub proof fn ways_through_a_rectangle(rect: Rect) {
  claim every way: Span {
    if way.is_through([rect]) {
      way.length() >= min(rect.right - rect.left, rect.top - rect.bottom)
    }
  }

  prove every way: Span {
    if way.is_through([rect]) {
      way.length() >= min(rect.right - rect.left, rect.top - rect.bottom)
    }
  } by {
    if way.is_through([rect]) {
      if way is :neck(box, _) {
        prove layers([rect], box.left, box.bottom) + layers([rect], box.right - 1, box.top - 1)
          != layers([rect], box.left, box.top - 1) + layers([rect], box.right - 1, box.bottom)
      }
    }
  }
}
