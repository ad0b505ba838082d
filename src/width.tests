import ./grid { Axis }
import ./shapes { box, drawn, spans }

// A tile of 300 by 300, with these notches or holes.
fn notched(notches: [Rect]) -> List<Rect> {
  var tile: List<Rect> = [box(0, 0, 300, 300)]
  for notch in notches { tile = region.without(tile, notch) }
  tile
}

test "a rectangle is as wide as its shorter side" {
  expect of_piece([box(0, 0, 300, 70)]) == 70
  expect of_piece([box(0, 0, 20, 300), box(20, 0, 50, 300)]) == 50
}

test "a notched tile is as wide as its thinnest arm" {
  expect of_piece(notched([box(40, 90, 300, 300)])) == 40
  expect of_piece(notched([box(100, 200, 285, 300)])) == 15
  expect of_piece(notched([box(100, 12, 200, 300)])) == 12
  expect of_piece(notched([box(100, 100, 200, 293)])) == 7
}

test "a small nick doesn't make a sliver" { expect of_piece(notched([box(0, 0, 2, 2)])) == 298 }

test "a neck between two notches is measured from tip to tip, and rounded down" {
  expect of_piece(notched([box(0, 0, 100, 100), box(103, 104, 300, 300)])) == 5
  expect of_piece(notched([box(200, 0, 300, 100), box(0, 107, 193, 300)])) == 9
  expect of_piece(notched([box(0, 0, 100, 100), box(100, 106, 300, 300)])) == 6
}

test "two tips make no neck if something else is between them" {
  shape = drawn(["####.", "#####", "##.##", "#####", ".####"])
  expect necks(shape, 99) == [:neck(box(0, 0, 3, 3), 1), :neck(box(2, 2, 5, 5), 1)]
}

fn tiles_at(x: Int, y: Int) -> Grid {
  Grid {
    columns: Axis { tile: 200, joint: 4, offset: x },
    rows: Axis { tile: 200, joint: 4, offset: y },
  }
}

test "a neck only counts while it's inside one tile" {
  found = spans(notched([box(0, 0, 148, 148), box(152, 152, 300, 300)]), 200)
  expect narrowest_cut(found, tiles_at(50, 50)) == 5
  expect narrowest_cut(found, tiles_at(152, 152)) == 148
}

test "a sliver of floor that lies in a joint needs no tile" {
  found = spans([box(0, 0, 200, 200), box(200, 50, 203, 53)], 200)
  expect narrowest_cut(found, tiles_at(0, 0)) == 200
  expect narrowest_cut(found, tiles_at(3, 0)) == 3
}

test "a stretch is only cut by the staggered rows that cross it" {
  tiles = Grid { ..tiles_at(0, 0), shifts: [194] }
  expect narrowest_cut(spans([box(0, 0, 200, 200)], 200), tiles) == 200
  expect narrowest_cut(spans([box(0, 0, 200, 404)], 200), tiles) == 6
  expect narrowest_cut(spans([box(0, 0, 200, 200), box(0, 200, 190, 404)], 200), tiles) == 190
}

test "a strip may lie in a joint of one row, and be cut short in another" {
  strip = Span.up(box(200, 190, 204, 250))
  expect strip.cut_width(Grid { ..tiles_at(0, 0), shifts: [100] }) == 46
  expect strip.cut_width(Grid { ..tiles_at(100, 0), shifts: [104] }) == 10
}
