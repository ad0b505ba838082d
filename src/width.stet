// How wide a shape is: the shortest way through it from one edge to another.
//
// A piece of tile is the floor as seen through one square of the grid, so each way through a piece
// is part of a way through the floor. That lets us measure the floor once, and then tell how narrow
// the pieces would be at any position of the grid without cutting them.
import ./grid { Grid }
import ./rect { Point, Rect }
import ./region { is_region }

// A way through a shape, from edge to edge.
pub type Span =
  | across(Rect)     // from this strip's left to its right
  | up(Rect)         // from this strip's bottom to its top
  | neck(Rect, Int)  // between the two corner cells of this box that aren't in the shape

pub fn Span.width(self) -> Int {
  match self {
    :across(strip) => strip.width()
    :up(strip) => strip.height()
    :neck(_, width) => width
  }
}

// The narrowest that this span is in any tile, or none if the joints take it away.
pub fn Span.cut_width(self, grid: Grid) -> Int? {
  match self {
    :across(strip) => {
      _ = try grid.rows.shortest_cut(strip.bottom, strip.top)
      grid.columns.shortest_cut(strip.left, strip.right)
    }
    :up(strip) => {
      _ = try grid.columns.shortest_cut(strip.left, strip.right)
      grid.rows.shortest_cut(strip.bottom, strip.top)
    }
    :neck(box, width) => {
      is_in_one_tile =
        grid.columns.is_unbroken(box.left, box.right) and grid.rows.is_unbroken(box.bottom, box.top)
      if is_in_one_tile { width } else { none }
    }
  }
}

// The width of the narrowest piece that the grid makes of a floor with these spans. A whole tile is
// as wide as its shorter side.
pub fn narrowest_cut(floor: [Span], grid: Grid) -> Int {
  claim never panics
  claim result <= grid.columns.tile and result <= grid.rows.tile
  claim every span in floor {
    if span.cut_width(grid) is some(width) { result <= width }
  }

  claim result == min(grid.columns.tile, grid.rows.tile)
    or any span in floor { span.cut_width(grid) == result }

  var narrowest: Int = min(grid.columns.tile, grid.rows.tile)
  for span in floor {
    if span.cut_width(grid) is some(width) { narrowest = min(narrowest, width) }
  }

  narrowest
}

// The width of a piece's thinnest arm or neck.
pub fn of_piece(piece: [Rect]) -> Int {
  proved require is_region(piece)

  box = region.bounds(piece)
  spans(piece, min(box.width(), box.height())).map(span => span.width()).min()
    else panic("a piece has a span")
}

// All of a shape's spans, apart from necks that are at least `wide_enough`.
pub fn spans(shape: [Rect], wide_enough: Int) -> List<Span> {
  proved require is_region(shape)

  across = region.strips(shape).map(strip => Span.across(strip))
  up = region.upright_strips(shape).map(strip => Span.up(strip))
  necks(shape, wide_enough) + across + up
}

// A cell outside a shape that juts into it as a corner. It points left or right, and up or down.
data Tip { cell: Point, toward_x: Int, toward_y: Int }

fn tips(shape: [Rect]) -> List<Tip> {
  var corners = Set<Point>()
  for rect in shape { corners.extend(rect.corners()) }

  var found = List<Tip>()
  for Point { x, y } in corners {
    cells = [(x - 1, y - 1), (x, y - 1), (x - 1, y), (x, y)]
    [(cell_x, cell_y)] = cells.filter(cell => not region.has(shape, cell.0, cell.1)) else continue
    found.push(Tip {
      cell: Point { x: cell_x, y: cell_y },
      toward_x: if cell_x < x { 1 } else { -1 },
      toward_y: if cell_y < y { 1 } else { -1 },
    })
  }

  found
}

// The places where two tips point at each other, with nothing but the shape between them. Neither
// kind of strip shows these, since the way from one tip to the other is diagonal.
fn necks(shape: [Rect], wide_enough: Int) -> List<Span> {
  all_tips = tips(shape)
  var found = List<Span>()
  for low in all_tips {
    for high in all_tips {
      if low.toward_y < 0 or high.toward_y > 0 or low.toward_x == high.toward_x { continue }

      apart_x = (high.cell.x - low.cell.x) * low.toward_x - 1
      apart_y = high.cell.y - low.cell.y - 1
      if apart_x < 0 or apart_y < 0 { continue }

      width = (apart_x * apart_x + apart_y * apart_y).isqrt()
      if width >= wide_enough { continue }

      between = Rect.between(low.cell, high.cell)
      box = Rect { ..between, right: between.right + 1, top: between.top + 1 }
      if region.area(region.within(shape, box)) == box.area() - 2 { found.push(:neck(box, width)) }
    }
  }

  found
}
