// Points and rectangles on the floor plan, where x runs to the right and y runs up. Every length is
// a whole number of units, so all of the geometry is exact.
import ./cells

// This has room for the largest plan, with its gaps and the tiles that overhang it.
pub type Coordinate = Int where -100_000_000 <= it <= 100_000_000

pub data Point { x: Coordinate, y: Coordinate }

// A rectangle with no width or no height holds no cells, and stands for a line such as a wall.
pub data Rect { left: Coordinate, bottom: Coordinate, right: Coordinate, top: Coordinate }

// The rectangle that has these two points as opposite corners.
pub fn Rect.between(a: Point, b: Point) -> Rect {
  Rect { left: min(a.x, b.x), bottom: min(a.y, b.y), right: max(a.x, b.x), top: max(a.y, b.y) }
}

pub fn Rect.width(self) -> Int { @right - @left }

pub fn Rect.height(self) -> Int { @top - @bottom }

pub fn Rect.is_empty(self) -> Bool { @right <= @left or @top <= @bottom }

pub fn Rect.area(self) -> Int {
  claim result == cells.total((x, y) => Int(@holds(x, y)))

  proof cells.total_of_steps(
    (x, y) => Int(@holds(x, y)),
    x => max(@left, min(x, @right)),
    y => max(@bottom, min(y, @top)),
  )
  if @is_empty() { 0 } else { @width() * @height() }
}

// Whether it holds the cell, one unit square, whose lower left corner is at x, y.
pub fn Rect.has(self, x: Int, y: Int) -> Bool { @left <= x < @right and @bottom <= y < @top }

// The same for claims, whose numbers have no limit.
pub spec fn Rect.holds(self, x: Int, y: Int) -> Bool { @left <= x < @right and @bottom <= y < @top }

// The part that's in both rectangles, which may be empty.
pub fn Rect.intersection(self, other: Rect) -> Rect {
  Rect {
    left: max(@left, other.left),
    bottom: max(@bottom, other.bottom),
    right: min(@right, other.right),
    top: min(@top, other.top),
  }
}

pub fn Rect.overlaps(self, other: Rect) -> Bool { not @intersection(other).is_empty() }

// Whether it's the original, moved this far to the right and up.
pub fn Rect.is_copy(self, original: Rect, right: Int, up: Int) -> Bool {
  (@left - original.left, @bottom - original.bottom) == (right, up)
    and (@width(), @height()) == (original.width(), original.height())
}

pub fn Rect.grown(self, margin: Int) -> Rect {
  Rect {
    left: @left - margin,
    bottom: @bottom - margin,
    right: @right + margin,
    top: @top + margin,
  }
}

// Counterclockwise from the lower left.
pub fn Rect.corners(self) -> [Point; 4] {
  [
    Point { x: @left, y: @bottom },
    Point { x: @right, y: @bottom },
    Point { x: @right, y: @top },
    Point { x: @left, y: @top },
  ]
}

// Its mirror image, with x and y swapped.
pub fn Rect.transposed(self) -> Rect {
  Rect { left: @bottom, bottom: @left, right: @top, top: @right }
}
