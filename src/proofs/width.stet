// Lemmas for the claims in width.stet.
part of width

spec fn is_corner(rect: Rect, point: Point) -> Bool {
  (point.x == rect.left or point.x == rect.right)
    and (point.y == rect.bottom or point.y == rect.top)
}

// Otherwise the rectangles on each side of the tip would both hold the cell that it points at.
proof fn tip_is_at_a_corner(tip: Tip, shape: [Rect]) {
  require is_region(shape), tip.is_of(shape)
  claim any corner: Point {
    tip.is_at(corner) and any rect in shape { is_corner(rect, corner) }
  }

  (x, y) = (tip.cell.x, tip.cell.y)
  corner = Point { x: x + max(tip.toward_x, 0), y: y + max(tip.toward_y, 0) }
  if shape.find_where(rect => rect.holds(x + tip.toward_x, y)) is some(i)
      and shape.find_where(rect => rect.holds(x, y + tip.toward_y)) is some(j) {
    prove not shape[i].holds(x, y) and not shape[j].holds(x, y)
    region.one_holds_each_cell(shape, i, j, x + tip.toward_x, y + tip.toward_y)
    prove is_corner(shape[i], corner) or is_corner(shape[j], corner)
  }
}

proof fn neck_has_two_tips(span: Span, shape: [Rect]) {
  claim if span is :neck(_, _) and span.is_through(shape) {
    any low: Tip, high: Tip {
      low.is_of(shape) and high.is_of(shape) and joins(span, low, high, shape)
    }
  }

  if span is :neck(box, _) and span.is_through(shape) {
    rises = is_full_but(box, shape, box.left, box.right - 1)
    (low_x, high_x, toward_x) = if rises {
      (box.left, box.right - 1, 1)
    } else {
      (box.right - 1, box.left, -1)
    }

    low = Tip { cell: Point { x: low_x, y: box.bottom }, toward_x, toward_y: 1 }
    high = Tip { cell: Point { x: high_x, y: box.top - 1 }, toward_x: -toward_x, toward_y: -1 }
    prove low.is_of(shape) and high.is_of(shape) and joins(span, low, high, shape)
  }
}

proof fn one_diagonal(a: Int, b: Int, box: Rect) {
  require is_diagonal(a, box), is_diagonal(b, box)
  claim a == b
}

// Two cells of the box aren't in the shape. Its area there tells whether any others aren't.
proof fn area_tells_if_full(shape: [Rect], inside: [Rect], box: Rect, low: Point, high: Point) {
  require is_region(shape)
  require every x: Int, y: Int {
    layers(inside, x, y) == if box.holds(x, y) { layers(shape, x, y) } else { 0 }
  }

  require box.holds(low.x, low.y),
    box.holds(high.x, high.y),
    box.bottom == low.y < high.y == box.top - 1
  require layers(shape, low.x, low.y) == 0, layers(shape, high.x, high.y) == 0
  claim (region.cell_count(inside) == box.area() - 2) == is_full_but(box, shape, low.x, high.x)

  low_cell = Rect { left: low.x, bottom: low.y, right: low.x + 1, top: low.y + 1 }
  high_cell = Rect { left: high.x, bottom: high.y, right: high.x + 1, top: high.y + 1 }
  filled = inside + [low_cell] + [high_cell]
  prove every x: Int, y: Int {
    layers(filled, x, y)
      == layers(inside, x, y) + Int(low_cell.holds(x, y)) + Int(high_cell.holds(x, y))
  }

  region.areas_count_cells(filled)
  cells.totals_differ((x, y) => layers(filled, x, y), (x, y) => Int(box.holds(x, y)))
  if is_full_but(box, shape, low.x, high.x) {
    cells.totals_match((x, y) => layers(filled, x, y), (x, y) => Int(box.holds(x, y)))
  }
}

// Any way across or up is as long as the span that was found through its first cell.
proof fn is_matched(way: Span, found: [Span], shape: [Rect], wide_enough: Int) {
  require are_spans_of(found, shape, wide_enough), way.is_through(shape)
  claim way is :neck(_, _) or any span in found { span.length() == way.length() }

  unfold way.is_through(shape)
  if way is :across(segment) { prove layers(shape, segment.left, segment.bottom) > 0 }

  if way is :up(segment) {
    prove region.is_upright_segment(shape, segment.left, segment.bottom, segment.top)
    if found.first_where(span => span is :up(strip) and strip.holds(segment.left, segment.bottom))
          is some(span)
        and span is :up(strip) {
      unfold span.is_through(shape)
    }
  }
}

// The wide necks don't matter, since some span is no longer than they are.
proof fn shortest_span_is_thinnest(
  found: [Span],
  shape: [Rect],
  box: Rect,
  wide_enough: Int,
  shortest: Span,
) {
  require shortest.length() <= wide_enough
  require shape.size > 0, is_region(shape), are_spans_of(found, shape, wide_enough)
  require every x: Int, y: Int {
    if layers(shape, x, y) > 0 { box.holds(x, y) }
  }

  require found.has(shortest), every span in found { shortest.length() <= span.length() }

  claim is_thinnest(shortest.length(), shape)
  claim shortest.length() <= min(box.right - box.left, box.top - box.bottom)

  (x, y) = (shape[0].left, shape[0].bottom)
  prove layers(shape, x, y) > 0
  if found.first_where(span => span is :across(strip) and strip.holds(x, y)) is some(span)
      and span is :across(strip) {
    prove layers(shape, strip.left, y) > 0 and layers(shape, strip.right - 1, y) > 0
  }

  if found.first_where(span => span is :up(strip) and strip.holds(x, y)) is some(span)
      and span is :up(strip) {
    unfold span.is_through(shape)
    prove layers(shape, x, strip.bottom) > 0 and layers(shape, x, strip.top - 1) > 0
  }

  prove every way: Span {
    if way.is_through(shape) { shortest.length() <= way.length() }
  } by {
    is_matched(way, found, shape, wide_enough)
  }
}
