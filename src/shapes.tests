// Small shapes for tests.
import ./plan { Plan }
import ./rect { Point, Rect }
import ./region
import ./room { Room }
import ./width

pub fn box(left: Int, bottom: Int, right: Int, top: Int) -> Rect {
  Rect { left, bottom, right, top }
}

pub fn points(pairs: [(Int, Int)]) -> List<Point> { pairs.map(((x, y)) => Point { x, y }) }

// A region from a picture, in which each # is a cell. The last row is at height 0.
pub fn drawn(rows: [Str]) -> List<Rect> {
  var cells = List<Rect>()
  for y, row in rows.reversed() {
    for x, mark in row.bytes {
      if mark == '#' { cells.push(box(x, y, x + 1, y + 1)) }
    }
  }

  cells
}

type Inset = Int where 0 <= it <= 9
type Side = Int where 1 <= it <= 5

pub data Hole { x: Inset, y: Inset, width: Side, height: Side }

pub fn Hole.rect(self) -> Rect { box(@x, @y, @x + @width, @y + @height) }

// A square from 0 to 10, with these holes in it.
pub fn punched(holes: [Hole]) -> List<Rect> {
  var square: List<Rect> = [box(0, 0, 10, 10)]
  for hole in holes { square = region.without(square, hole.rect()) }
  square
}

// A shape's spans, apart from necks that are at least `wide_enough`.
pub fn spans(shape: [Rect], wide_enough: Int) -> List<width.Span> {
  width.with_necks(width.straight_spans(shape), shape, wide_enough)
}

// A plan with tiles of 10 by 10, and no joints, gaps or obstacles.
pub fn plan_of(corners: [(Int, Int)]) -> Plan {
  Plan {
    room: Room.from_corners(points(corners)),
    obstacles: [],
    tile_width: 10,
    tile_height: 10,
    joint: 0,
    wall_gap: 0,
    obstacle_gap: 0,
  }
}

pub fn plain_plan(width: Int, height: Int) -> Plan {
  plan_of([(0, 0), (width, 0), (width, height), (0, height)])
}

type SmallSide = Int where 1 <= it <= 7
type SmallJoint = Int where 0 <= it <= 3
type Share = Int where 0 <= it <= 9
type Shares = List<Share> where it.size <= 5

// Tiles for a punched square. Each shift is a number of tenths of the pitch.
pub data SmallGrid { width: SmallSide, height: SmallSide, joint: SmallJoint, shares: Shares }

pub fn SmallGrid.plan(self) -> Plan {
  Plan {
    ..plain_plan(10, 10),
    tile_width: @width,
    tile_height: @height,
    joint: @joint,
    shifts: @shares.map(share => share * (@width + @joint) / 10),
  }
}

// How many times these corners go counterclockwise around the cell at x, y.
pub fn winding(corners: [Point], x: Int, y: Int) -> Int {
  var turns = 0
  for at, from in corners {
    to = corners[(at + 1) % corners.size]
    if from.x > x { turns += Int(from.y <= y < to.y) - Int(to.y <= y < from.y) }
  }

  turns
}
