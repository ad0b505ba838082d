// Lemmas about regions.
part of region

pub proof fn areas_count_cells(rects: [Rect]) {
  claim rects.sum(rect => rect.area()) == cell_count(rects)

  if rects.last() is some(last) {
    others = rects[..rects.size - 1]
    areas_count_cells(others)
    cells.totals_add(
      (x, y) => layers(others, x, y),
      (x, y) => Int(last.holds(x, y)),
      (x, y) => layers(rects, x, y),
    )
  }
}

proof fn band_is_uniform(rects: [Rect], bottom: Int, top: Int) {
  require is_band(rects, bottom, top)
  claim every x: Int, y: Int {
    if bottom <= y < top { layers(rects, x, y) == layers(rects, x, bottom) }
  }
}

pub proof fn one_holds_each_cell(region: [Rect], i: Int, j: Int, x: Coordinate, y: Coordinate) {
  require is_region(region), 0 <= i < region.size, 0 <= j < region.size
  claim if region[i].holds(x, y) and region[j].holds(x, y) { i == j }

  prove layers(region, x, y) <= 1
}

proof fn joining_connects(a: [Rect], b: [Rect], link: Rect) {
  require is_connected(a), is_connected(b), a.has(link), b.any(member => are_joined(member, link))
  claim is_connected(a + b)
}

// The region grows by a rectangle that isn't joined to the part.
proof fn stays_closed(part: [Rect], region: [Rect], at: Int) {
  require 0 <= at < region.size, is_closed_in(part, region[..at])
  require none_is_empty(part),
    none_is_empty(region),
    not part.any(member => are_joined(member, region[at]))
  claim is_closed_in(part, region[..at + 1])
}

// A cell beside the rest can't be in a closed part, which would then have a cell of the rest too.
proof fn rest_is_closed(rest: [Rect], parts: [List<Rect>], region: [Rect]) {
  require every part in parts { is_closed_in(part, region) }
  require every x: Int, y: Int {
    layers(rest, x, y) + all_layers(parts, x, y) == layers(region, x, y) <= 1
  }

  claim is_closed_in(rest, region)

  prove every x: Int, y: Int, u: Int, v: Int {
    if are_neighbors(x, y, u, v) and layers(rest, x, y) > 0 and layers(region, u, v) > 0 {
      layers(rest, u, v) > 0
    }
  } by {
    if parts.first_where(part => layers(part, u, v) > 0) is some(part) {
      prove layers(part, x, y) <= all_layers(parts, x, y)
    } else {
      prove all_layers(parts, u, v) == 0
    }
  }
}

// A rectangle of the region that's within the window is all in the part, or else none of it is.
pub proof fn has_all_or_none(part: [Rect], window: Rect, region: [Rect], rect: Rect) {
  require is_part_of(part, window, region)
  require every x: Int, y: Int {
    if rect.holds(x, y) { window.holds(x, y) and layers(region, x, y) > 0 }
  }

  claim every x: Int, y: Int {
    if rect.holds(x, y) {
      (layers(part, x, y) > 0) == (layers(part, rect.left, rect.bottom) > 0)
    }
  }

  if not rect.is_empty() {
    prove every y in rect.bottom..rect.top {
      (layers(part, rect.left, y) > 0) == (layers(part, rect.left, rect.bottom) > 0)
    }

    prove every y in rect.bottom..rect.top {
      every x in rect.left..rect.right {
        (layers(part, x, y) > 0) == (layers(part, rect.left, y) > 0)
      }
    } by {
      neighbors_go_together(part, window, region, x - 1, y, x, y)
    }
  }
}

pub proof fn neighbors_go_together(
  part: [Rect],
  window: Rect,
  region: [Rect],
  x: Int,
  y: Int,
  u: Int,
  v: Int,
) {
  require is_part_of(part, window, region), are_neighbors(x, y, u, v)
  claim if layers(part, x, y) > 0 {
    (layers(part, u, v) > 0) == (window.holds(u, v) and layers(region, u, v) > 0)
  }

  claim if layers(part, u, v) > 0 {
    (layers(part, x, y) > 0) == (window.holds(x, y) and layers(region, x, y) > 0)
  }
}
