// How wide a shape is: the shortest way through it from one edge to another.
//
// A piece of tile is the floor as seen through one square of the grid, so each way through a piece
// is part of a way through the floor. That lets us measure the floor once, and then tell how narrow
// the pieces would be at any position of the grid without cutting them.
import ./cells
import ./grid { Grid, Index, tiles_are_in_order }
import ./rect { Point, Rect }
import ./region { is_part_of, is_region, layers, reaches_across, reaches_up }

part proofs/width, proofs/cuts

// A way through a shape, from edge to edge.
pub type Span =
  | across(Rect)      // from this strip's left to its right
  | up(Rect)          // from this strip's bottom to its top
  | neck(Rect, Size)  // between the two corner cells of this box that aren't in the shape

// Whether it really is a way through this shape.
pub spec fn Span.is_through(self, shape: [Rect]) -> Bool {
  opaque
  match self {
    :across(strip) => strip.bottom < strip.top and reaches_across(strip, shape)
    :up(strip) => strip.left < strip.right and reaches_up(strip, shape)
    :neck(box, width) => is_neck(box, shape) and is_diagonal(width, box)
  }
}

// The shape fills the box, but for two opposite corner cells, which don't touch.
spec fn is_neck(box: Rect, shape: [Rect]) -> Bool {
  (columns, rows) = (box.right - box.left, box.top - box.bottom)
  columns >= 2
    and rows >= 2
    and columns + rows > 4
    and (is_full_but(box, shape, box.left, box.right - 1)
      or is_full_but(box, shape, box.right - 1, box.left))
}

// Just one cell is missing from the bottom row of the box, and one from the top.
spec fn is_full_but(box: Rect, shape: [Rect], bottom_x: Int, top_x: Int) -> Bool {
  every x: Int, y: Int {
    is_missing = (x == bottom_x and y == box.bottom) or (x == top_x and y == box.top - 1)
    if box.holds(x, y) { (layers(shape, x, y) == 0) == is_missing }
  }
}

// It's the distance between two opposite corner cells of the box, rounded down.
spec fn is_diagonal(distance: Int, box: Rect) -> Bool {
  opaque
  (x, y) = (box.right - box.left - 2, box.top - box.bottom - 2)
  distance >= 0 and distance * distance <= x * x + y * y < (distance + 1) * (distance + 1)
}

pub spec fn Span.length(self) -> Int {
  match self {
    :across(strip) => strip.right - strip.left
    :up(strip) => strip.top - strip.bottom
    :neck(_, width) => width
  }
}

// Some way through the shape is this long, and none is shorter.
pub spec fn is_thinnest(width: Int, shape: [Rect]) -> Bool {
  opaque
  (any span: Span { span.is_through(shape) and span.length() == width }) and every span: Span {
    if span.is_through(shape) { width <= span.length() }
  }
}

// They're all ways through the shape, and they leave out none but the wide necks.
pub spec fn are_spans_of(found: [Span], shape: [Rect], wide_enough: Int) -> Bool {
  (every span in found { span.is_through(shape) })
    and (every x: Int, y: Int {
      if layers(shape, x, y) > 0 { is_crossed_both_ways(found, x, y) }
    })
    and has_narrow_necks(found, shape, wide_enough)
}

spec fn is_crossed_both_ways(found: [Span], x: Int, y: Int) -> Bool {
  (any span in found { span is :across(strip) and strip.holds(x, y) })
    and any span in found { span is :up(strip) and strip.holds(x, y) }
}

spec fn has_narrow_necks(found: [Span], shape: [Rect], wide_enough: Int) -> Bool {
  every span: Span {
    if span is :neck(_, width) and width < wide_enough and span.is_through(shape) {
      found.has(span)
    }
  }
}

pub fn Span.width(self) -> Int {
  claim result == @length()

  match self {
    :across(strip) => strip.width()
    :up(strip) => strip.height()
    :neck(_, width) => width
  }
}

// The rectangle that it runs through.
pub fn Span.box(self) -> Rect {
  match self {
    :across(box) | :up(box) | :neck(box, _) => box
  }
}

// How long the span is in one tile of the grid, or none if that tile doesn't have it.
pub spec fn Span.length_in(self, grid: Grid, column: Int, row: Int) -> Int? {
  box = @box()
  width = grid.course(row).length_kept(column, box.left, box.right)
  height = grid.rows.length_kept(row, box.bottom, box.top)
  if width <= 0 or height <= 0 { return none }

  match self {
    :across(_) => width
    :up(_) => height
    :neck(_, length) => if width == box.right - box.left and height == box.top - box.bottom {
      length
    } else {
      none
    }
  }
}

// A tile that has some of a span, and how long the span is there.
pub data Cut { column: Index, row: Index, length: Int }

// Where this span is cut shortest, or none if the joints take it away. That may leave out a row
// that it goes right up through, where it's no shorter than a whole tile.
pub fn Span.shortest_cut(self, grid: Grid) -> Cut? {
  claim never panics
  claim if result is some(cut) { @length_in(grid, cut.column, cut.row) == cut.length }

  claim every column: Int, row: Int {
    if @length_in(grid, column, row) is some(length) and length < grid.whole_width() {
      result is some(cut) and cut.length <= length
    }
  }

  match self {
    :across(strip) => cut_across(strip, grid)
    :up(strip) => cut_up(strip, grid)
    :neck(box, length) => {
      row = try grid.rows.tile_over(box.bottom, box.top)
      Cut { column: try grid.columns_in(row).tile_over(box.left, box.right), row, length }
    }
  }
}

// If there's a cut, its tile really has that length of the span.
pub spec fn Span.has_cut(self, grid: Grid, found: Cut?) -> Bool {
  if found is some(cut) { @length_in(grid, cut.column, cut.row) == cut.length } else { true }
}

// No tile of this row cuts the span shorter.
spec fn Span.is_no_shorter_in(self, grid: Grid, row: Int, found: Cut?) -> Bool {
  every column: Int {
    if @length_in(grid, column, row) is some(length) { found is some(cut) and cut.length <= length }
  }
}

fn cut_across(strip: Rect, grid: Grid) -> Cut? {
  spec span = Span.across(strip)
  claim span.has_cut(grid, result)
  claim every row: Int { span.is_no_shorter_in(grid, row, result) }

  first = try grid.rows.first_between(strip.bottom, strip.top)
  var shortest = cut_across_in_row(strip, grid, first)

  // After one repeat of the pattern, the rows make the same cuts again.
  end = min(grid.rows.last_before(strip.top) + 1, first + grid.pattern_size())
  for row in first + 1..end {
    invariant every done in first..row { span.is_no_shorter_in(grid, done, shortest) }

    shortest = shorter(shortest, cut_across_in_row(strip, grid, row))
  }

  prove every row: Int { span.is_no_shorter_in(grid, row, shortest) } by {
    if grid.rows.length_kept(row, strip.bottom, strip.top) > 0 {
      twin = grid.first_like(row, first)

      // Any row that crosses the strip has a twin that does too, and that was tried.
      prove twin < end and grid.rows.length_kept(twin, strip.bottom, strip.top) > 0
      prove every column: Int {
        span.length_in(grid, column, row) == span.length_in(grid, column, twin)
      }
    }
  }

  shortest
}

fn cut_across_in_row(strip: Rect, grid: Grid, row: Index) -> Cut? {
  proved require grid.rows.length_kept(row, strip.bottom, strip.top) > 0
  claim Span.across(strip).has_cut(grid, result)
  claim Span.across(strip).is_no_shorter_in(grid, row, result)

  columns = grid.columns_in(row)
  column = try columns.shortest_tile(strip.left, strip.right)
  Cut { column, row, length: columns.length_between(column, strip.left, strip.right) }
}

fn cut_up(strip: Rect, grid: Grid) -> Cut? {
  claim Span.up(strip).has_cut(grid, result)
  claim every row: Int {
    if grid.rows.length_kept(row, strip.bottom, strip.top) < grid.rows.tile {
      Span.up(strip).is_no_shorter_in(grid, row, result)
    }
  }

  // The rows between these two are whole.
  shorter(
    cut_up_in_row(strip, grid, grid.rows.first_after(strip.bottom)),
    cut_up_in_row(strip, grid, grid.rows.last_before(strip.top)),
  )
}

fn cut_up_in_row(strip: Rect, grid: Grid, row: Index) -> Cut? {
  length = grid.rows.length_between(row, strip.bottom, strip.top)
  if length <= 0 { return none }

  Cut { column: try grid.columns_in(row).first_between(strip.left, strip.right), row, length }
}

fn shorter(a: Cut?, b: Cut?) -> Cut? {
  first = a else return b
  if b is some(second) and second.length < first.length { b } else { a }
}

pub fn Span.cut_width(self, grid: Grid) -> Int? { @shortest_cut(grid)?.length }

// The width of the narrowest piece that the grid makes of a floor with these spans. A whole tile is
// as wide as its shorter side.
pub fn narrowest_cut(spans: [Span], grid: Grid) -> Int {
  claim never panics
  claim result <= grid.columns.tile and result <= grid.rows.tile
  claim every span in spans {
    if span.cut_width(grid) is some(width) { result <= width }
  }

  claim result == min(grid.columns.tile, grid.rows.tile)
    or any span in spans { span.cut_width(grid) == result }

  var narrowest: Int = min(grid.columns.tile, grid.rows.tile)
  for span in spans {
    if span.cut_width(grid) is some(width) { narrowest = min(narrowest, width) }
  }

  narrowest
}

// The width of a piece's thinnest arm or neck.
pub fn of_piece(piece: [Rect]) -> Int {
  proved require is_region(piece) and piece.size > 0
  claim never panics
  claim is_thinnest(result, piece)
  claim every outer: Rect {
    if region.is_within(piece, outer) { result <= min(outer.width(), outer.height()) }
  }

  straight = straight_spans(piece)
  prove layers(piece, piece[0].left, piece[0].bottom) > 0
  arm = straight.min_by(span => span.width()) else panic("a piece has a span")
  found = with_necks(straight, piece, arm.width())
  thinnest = found.min_by(span => span.width()) else panic("a piece has a span")
  proof shortest_span_is_thinnest(found, piece, region.bounds(piece), arm.length(), thinnest)
  prove every rect in piece {
    layers(piece, rect.left, rect.bottom) > 0 and layers(piece, rect.right - 1, rect.top - 1) > 0
  }

  thinnest.width()
}

// All of a shape's spans but its necks.
pub fn straight_spans(shape: [Rect]) -> List<Span> {
  proved require is_region(shape)
  claim are_spans_of(result, shape, 0)

  across = region.strips(shape)
  up = region.upright_strips(shape)
  found = across.map(strip => Span.across(strip)) + up.map(strip => Span.up(strip))
  prove every at, strip in across { found[at] == :across(strip) }
  prove every at, strip in up { found[across.size + at] == :up(strip) }
  found
}

// Those spans, and the necks that aren't `wide_enough`. Two stepped walls that face each other have
// a neck for nearly every pair of steps, so ask for no more than can matter.
pub fn with_necks(straight: [Span], shape: [Rect], wide_enough: Int) -> List<Span> {
  proved require is_region(shape) and are_spans_of(straight, shape, 0)
  claim are_spans_of(result, shape, wide_enough)
  claim every span in straight { result.has(span) }

  straight + necks(shape, wide_enough)
}

// A cell outside a shape that juts into it as a corner. It points left or right, and up or down.
data Tip { cell: Point, toward_x: Int, toward_y: Int }

spec fn Tip.is_of(self, shape: [Rect]) -> Bool {
  (x, y) = (@cell.x, @cell.y)
  (@toward_x == 1 or @toward_x == -1)
    and (@toward_y == 1 or @toward_y == -1)
    and layers(shape, x, y) == 0
    and layers(shape, x + @toward_x, y) > 0
    and layers(shape, x, y + @toward_y) > 0
    and layers(shape, x + @toward_x, y + @toward_y) > 0
}

// Whether this is the corner of its cell that it points with.
spec fn Tip.is_at(self, corner: Point) -> Bool {
  corner.x == @cell.x + max(@toward_x, 0) and corner.y == @cell.y + max(@toward_y, 0)
}

fn tips(shape: [Rect]) -> List<Tip> {
  proved require is_region(shape)
  claim every tip: Tip { result.has(tip) == tip.is_of(shape) }

  var corners = Set<Point>()
  for rect in shape { corners.extend(rect.corners()) }
  prove every rect in shape {
    every corner: Point {
      if is_corner(rect, corner) { corners.has(corner) }
    }
  }

  prove every tip: Tip {
    if tip.is_of(shape) {
      any corner in corners { tip.is_at(corner) }
    }
  } by {
    if tip.is_of(shape) { tip_is_at_a_corner(tip, shape) }
  }

  var found = List<Tip>()
  for corner in corners {
    invariant every tip in found { tip.is_of(shape) }
    invariant every tip: Tip, done: Point {
      if tip.is_of(shape) and tip.is_at(done) and corners.has(done) and not _rest.has(done) {
        found.has(tip)
      }
    }

    if tip_at(corner, shape) is some(tip) { found.push(tip) }
  }

  found
}

fn tip_at(corner: Point, shape: [Rect]) -> Tip? {
  claim if result is some(tip) { tip.is_of(shape) }
  claim every tip: Tip {
    if tip.is_of(shape) and tip.is_at(corner) { result == tip }
  }

  Point { x, y } = corner
  around = [(x - 1, y - 1), (x, y - 1), (x - 1, y), (x, y)]
  [(cell_x, cell_y)] = around.filter(cell => not region.has(shape, cell.0, cell.1)) else return none
  Tip {
    cell: Point { x: cell_x, y: cell_y },
    toward_x: if cell_x < x { 1 } else { -1 },
    toward_y: if cell_y < y { 1 } else { -1 },
  }
}

// The spans where two tips point at each other, with nothing but the shape between them. Neither
// kind of strip shows these, since the way from one tip to the other is diagonal.
fn necks(shape: [Rect], wide_enough: Int) -> List<Span> {
  proved require is_region(shape)
  claim every span in result { span.is_through(shape) }
  claim has_narrow_necks(result, shape, wide_enough)

  all_tips = tips(shape)
  var found = List<Span>()
  for done, low in all_tips {
    invariant every earlier in all_tips[..done] {
      has_necks_from(found, earlier, all_tips, shape, wide_enough)
    }

    for at, high in all_tips {
      invariant every earlier in all_tips[..done] {
        has_necks_from(found, earlier, all_tips, shape, wide_enough)
      }

      // This tip has its necks to each of the tips that it has been tried with.
      invariant has_necks_from(found, low, all_tips[..at], shape, wide_enough)

      if neck_between(low, high, shape, wide_enough) is some(neck) { found.push(neck) }
    }
  }

  prove every span: Span {
    if span is :neck(_, width) and width < wide_enough and span.is_through(shape) {
      found.has(span)
    }
  } by {
    neck_has_two_tips(span, shape)
  }

  found
}

spec fn has_necks_from(
  found: [Span],
  low: Tip,
  highs: [Tip],
  shape: [Rect],
  wide_enough: Int,
) -> Bool {
  every high in highs {
    every span: Span {
      if joins(span, low, high, shape) and span.length() < wide_enough { found.has(span) }
    }
  }
}

// It's a neck of the shape, and these tips point into it from its bottom and its top.
spec fn joins(span: Span, low: Tip, high: Tip, shape: [Rect]) -> Bool {
  opaque
  span is :neck(box, _)
    and span.is_through(shape)
    and low.toward_y == 1
    and high.toward_y == -1
    and low.toward_x == -high.toward_x
    and low.cell.y == box.bottom
    and high.cell.y == box.top - 1
    and low.cell.x == (if low.toward_x > 0 { box.left } else { box.right - 1 })
    and high.cell.x == (if low.toward_x > 0 { box.right - 1 } else { box.left })
}

// It's inline only for the prover, which otherwise takes over twice as long on `necks`.
inline fn neck_between(low: Tip, high: Tip, shape: [Rect], wide_enough: Int) -> Span? {
  proved require is_region(shape) and low.is_of(shape) and high.is_of(shape)
  claim if result is some(neck) { neck.is_through(shape) }
  claim every span: Span {
    if joins(span, low, high, shape) and span.length() < wide_enough { result == span }
  }

  if low.toward_y < 0 or high.toward_y > 0 or low.toward_x == high.toward_x { return none }

  apart_x = (high.cell.x - low.cell.x) * low.toward_x - 1
  apart_y = high.cell.y - low.cell.y - 1
  if apart_x < 0 or apart_y < 0 { return none }

  width = (apart_x * apart_x + apart_y * apart_y).isqrt()
  prove every span: Span {
    if joins(span, low, high, shape) { span.length() == width }
  } by {
    if span is :neck(box, other) and joins(span, low, high, shape) {
      prove box.right - box.left - 2 == apart_x and box.top - box.bottom - 2 == apart_y
      one_diagonal(other, width, box)
    }
  }

  if width >= wide_enough { return none }

  between = Rect.between(low.cell, high.cell)
  box = Rect { ..between, right: between.right + 1, top: between.top + 1 }
  prove box.right - box.left - 2 == apart_x and box.top - box.bottom - 2 == apart_y
  prove is_diagonal(width, box)
  inside = region.within(shape, box)
  proof area_tells_if_full(shape, inside, box, low.cell, high.cell)
  if region.area(inside) == box.area() - 2 { :neck(box, width) } else { none }
}
