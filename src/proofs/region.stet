// Lemmas about regions.
part of region

pub proof fn areas_count_cells(rects: [Rect]) {
  claim rects.sum(rect => rect.area()) == cell_count(rects)

  if rects.last() is some(last) {
    others = rects[..rects.size - 1]
    areas_count_cells(others)
    cells.totals_add(
      (x, y) => layers(others, x, y),
      (x, y) => Int(last.holds(x, y)),
      (x, y) => layers(rects, x, y),
    )
  } else {
    cells.total_of_nothing((x, y) => layers(rects, x, y))
  }
}

proof fn band_is_uniform(rects: [Rect], bottom: Int, top: Int) {
  require is_band(rects, bottom, top)
  claim every x: Int, y: Int {
    if bottom <= y < top { layers(rects, x, y) == layers(rects, x, bottom) }
  }
}

pub proof fn one_holds_each_cell(region: [Rect], i: Int, j: Int, x: Coordinate, y: Coordinate) {
  require is_region(region), 0 <= i < region.size, 0 <= j < region.size
  claim if region[i].holds(x, y) and region[j].holds(x, y) { i == j }

  prove layers(region, x, y) <= 1
}
