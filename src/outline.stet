// Follows the edge of a piece, to list its corners.
import ./rect { Point, Rect }
import ./region

// A straight part of an outline, which has the shape on its left.
data Edge { from: Point, to: Point }

fn Edge.heading(self) -> (Int, Int) { ((@to.x - @from.x).sign(), (@to.y - @from.y).sign()) }

// How sharply `next` turns left from this edge: 1 for left, 0 for straight on and -1 for right.
fn Edge.turn_to(self, next: Edge) -> Int {
  @heading().0 * next.heading().1 - @heading().1 * next.heading().0
}

// The corners of a connected shape. The first list goes counterclockwise around its outside, and
// each of the others goes clockwise around a hole. Each starts at its lowest corner on the left.
pub fn loops(piece: [Rect]) -> List<List<Point>> {
  proved require region.is_region(piece)

  var unused = edges(piece)
  var found = List<List<Point>>()
  while unused.find_min_by(edge => (edge.from.y, edge.from.x)) is some(lowest) {
    var edge = unused.swap_remove(lowest)
    var corners: List<Point> = [edge.from]
    while edge.to != corners[0] {
      next = take_next(edit unused, edge)
      if edge.turn_to(next) != 0 { corners.push(next.from) }
      edge = next
    }

    found.push(corners)
  }

  found
}

// Where two notches touch at a corner, two edges lead on. The left one stays with the same tile.
fn take_next(edit unused: List<Edge>, edge: Edge) -> Edge {
  best = unused.find_max_by(next => (next.from == edge.to, edge.turn_to(next)))
  if best is some(at) and unused[at].from == edge.to { return unused.swap_remove(at) }

  panic("an outline is closed")
}

// The ends of the strips that run across are the vertical edges, and likewise the other way.
fn edges(piece: [Rect]) -> List<Edge> {
  proved require region.is_region(piece)

  var found = List<Edge>()
  for strip in region.strips(piece) {
    [lower_left, lower_right, upper_right, upper_left] = strip.corners()
    found.push(Edge { from: lower_right, to: upper_right })
    found.push(Edge { from: upper_left, to: lower_left })
  }

  for strip in region.upright_strips(piece) {
    [lower_left, lower_right, upper_right, upper_left] = strip.corners()
    found.push(Edge { from: lower_left, to: lower_right })
    found.push(Edge { from: upper_right, to: upper_left })
  }

  found
}
