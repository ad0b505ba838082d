// The outline of a room.
import ./rect { Coordinate, Point, Rect }
import ./region { holding, is_band, is_region, layers, none_is_empty }

// Its walls are all horizontal or vertical, and each meets only its two neighbors.
pub type Room { pub readonly walls: List<Rect>, pub readonly area: Int }
  claim are_apart(@walls)

// Whether the cell at x, y is inside: the way to it from the far left crosses an odd number of
// walls.
pub spec fn Room.has(self, x: Int, y: Int) -> Bool {
  @walls.count(wall => wall.bottom <= y < wall.top and wall.left <= x) % 2 == 1
}

// No two vertical walls lie along each other.
spec fn are_apart(walls: [Rect]) -> Bool {
  every later, b in walls {
    every a in walls[..later] {
      a.left != b.left or min(a.top, b.top) <= max(a.bottom, b.bottom)
    }
  }
}

// Each number is the index of the corner at which a wall starts.
pub type Flaw = too_few_corners | repeated_corner(Int) | slanted(Int) | collision(Int, Int)

// The corners may go either way around, and the last may repeat the first.
pub fn Room.from_corners(listed: [Point]) -> Room {
  is_closed = listed.size > 1 and listed.first() == listed.last()
  corners = if is_closed { listed[..listed.size - 1] } else { listed }
  if corners.size < 4 { fail Flaw.too_few_corners }

  var walls = List<Rect>(), signed_area = 0
  for at, from in corners {
    to = corners[(at + 1) % corners.size]
    if from == to { fail Flaw.repeated_corner(at) }
    if from.x != to.x and from.y != to.y { fail Flaw.slanted(at) }
    walls.push(Rect.between(from, to))
    signed_area += from.x * (to.y - from.y)
  }

  refuse_collisions(walls)
  Room { walls, area: signed_area.abs() }
}

fn refuse_collisions(walls: [Rect]) {
  proved require every wall in walls { wall.left <= wall.right }
  claim if succeeds { are_apart(walls) }

  for later in 1..walls.size {
    for earlier in 0..later {
      common = walls[earlier].intersection(walls[later])
      if common.width() < 0 or common.height() < 0 { continue }

      are_neighbors = later == earlier + 1 or later == earlier + walls.size - 1
      is_one_point = common.width() == 0 and common.height() == 0
      if not (are_neighbors and is_one_point) { fail Flaw.collision(earlier, later) }
    }
  }
}

// The region inside the walls. Along any horizontal line, the walls that it crosses lead into the
// room and out of it by turns.
pub fn Room.inside(self) -> List<Rect> {
  claim is_region(result)
  claim every x: Int, y: Int { layers(result, x, y) == Int(@has(x, y)) }

  bands = region.bands(@walls)
  var slices = List<Rect>()
  for done, (bottom, top) in bands {
    invariant none_is_empty(slices)
    invariant every x: Int, y: Int {
      layers(slices, x, y) == if @has(x, y) { holding(bands[..done], y) } else { 0 }
    }

    slices.append(@slices_between(bottom, top))
  }

  prove every x: Int, y: Int {
    if @has(x, y) { holding(bands, y) == 1 }
  }

  region.strips(slices)
}

fn Room.slices_between(self, bottom: Coordinate, top: Coordinate) -> List<Rect> {
  proved require is_band(@walls, bottom, top)
  claim none_is_empty(result)
  claim every x: Int, y: Int {
    layers(result, x, y) == Int(bottom <= y < top and @has(x, y))
  }

  crossed = @walls.filter(wall => wall.bottom <= bottom < wall.top).map(wall => wall.left).sorted()
  prove every j in 0..crossed.size {
    every i in 0..j { crossed[i] < crossed[j] }
  }

  prove every x: Int {
    @has(x, bottom) == (crossed.count(wall => wall <= x) % 2 == 1)
  }

  prove every x: Int, y: Int {
    if bottom <= y < top { @has(x, y) == @has(x, bottom) }
  }

  var slices = List<Rect>()
  var at = 0
  while at < crossed.size {
    invariant 0 <= at <= crossed.size and at % 2 == 0
    invariant none_is_empty(slices)
    invariant every x: Int, y: Int {
      layers(slices, x, y)
        == Int(bottom <= y < top and crossed[..at].count(wall => wall <= x) % 2 == 1)
    }

    slices.push(Rect { left: crossed[at], bottom, right: crossed[at + 1], top })
    at += 2
  }

  slices
}
