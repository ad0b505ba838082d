// The outline of a room.
import ./range { Range, holding }
import ./rect { Coordinate, Point, Rect }
import ./region { is_band, is_region, layers, none_is_empty }

// Its walls are all horizontal or vertical, and each meets only its two neighbors.
pub type Room { pub readonly walls: List<Rect>, pub readonly area: Int }
  claim are_apart(@walls)

  // The outline is closed, so a horizontal line that leads in also leads out.
  claim every y: Int { crossings(@walls, y) % 2 == 0 }

spec fn crossings(walls: [Rect], y: Int) -> Int { walls.count(wall => wall.bottom <= y < wall.top) }

// Whether the cell at x, y is inside: the way to it from the far left crosses an odd number of
// walls.
pub spec fn Room.has(self, x: Int, y: Int) -> Bool {
  @walls.count(wall => wall.bottom <= y < wall.top and wall.left <= x) % 2 == 1
}

// No two vertical walls lie along each other.
spec fn are_apart(walls: [Rect]) -> Bool {
  every later, b in walls {
    every a in walls[..later] {
      a.left != b.left or min(a.top, b.top) <= max(a.bottom, b.bottom)
    }
  }
}

// Each number is the index of the corner at which a wall starts.
pub type Flaw = too_few_corners | repeated_corner(Int) | slanted(Int) | collision(Int, Int)

// The corners may go either way around, and the last may repeat the first.
pub fn Room.from_corners(listed: [Point]) -> Room {
  spec outline = without_repeat(listed)

  // Every sound outline is accepted, and no other.
  claim succeeds == is_sound(outline)
  claim if succeeds {
    result.walls.size == outline.size
      and every at, wall in result.walls { wall == wall_from(outline, at) }
  }

  is_closed = listed.size > 1 and listed.first() == listed.last()
  corners = if is_closed { listed[..listed.size - 1] } else { listed }
  if corners.size < 4 { fail Flaw.too_few_corners }

  // The area fits in an Int, but the sum so far may not, if the outline goes around many times.
  var walls = List<Rect>(), signed_area: i128 = 0
  for at, from in corners {
    invariant every y: Int {
      crossings(walls, y) % 2
        == Int((corners[0].y <= y) != (corners[if at < corners.size { at } else { 0 }].y <= y))
    }

    invariant walls.size == at
      and every done, wall in walls { wall == wall_from(corners, done) and is_straight(wall) }

    to = corners[(at + 1) % corners.size]
    if from == to { fail Flaw.repeated_corner(at) }
    if from.x != to.x and from.y != to.y { fail Flaw.slanted(at) }
    walls.push(Rect.between(from, to))
    signed_area += from.x * (to.y - from.y)
  }

  refuse_collisions(walls)
  Room { walls, area: Int(signed_area).abs() }
}

spec fn without_repeat(listed: [Point]) -> [Point] {
  if listed.size > 1 and listed[0] == listed[listed.size - 1] {
    listed[..listed.size - 1]
  } else {
    listed
  }
}

spec fn wall_from(corners: [Point], at: Int) -> Rect {
  require 0 <= at < corners.size

  (from, to) = (corners[at], corners[if at + 1 < corners.size { at + 1 } else { 0 }])
  Rect {
    left: min(from.x, to.x),
    bottom: min(from.y, to.y),
    right: max(from.x, to.x),
    top: max(from.y, to.y),
  }
}

spec fn is_sound(corners: [Point]) -> Bool {
  corners.size >= 4 and every later in 0..corners.size {
    is_straight(wall_from(corners, later)) and every earlier in 0..later {
      keep_apart(
        wall_from(corners, earlier),
        wall_from(corners, later),
        later - earlier,
        corners.size,
      )
    }
  }
}

// It has a length, and is horizontal or vertical.
spec fn is_straight(wall: Rect) -> Bool { (wall.left == wall.right) != (wall.bottom == wall.top) }

// Two walls have no point in common, or just one if they're neighbors.
spec fn keep_apart(a: Rect, b: Rect, distance: Int, wall_count: Int) -> Bool {
  shared_xs = min(a.right, b.right) - max(a.left, b.left) + 1
  shared_ys = min(a.top, b.top) - max(a.bottom, b.bottom) + 1
  allowed = if distance == 1 or distance == wall_count - 1 { 1 } else { 0 }
  min(shared_xs, shared_ys) <= 0 or max(shared_xs, shared_ys) <= allowed
}

fn refuse_collisions(walls: [Rect]) {
  claim succeeds == every later, wall in walls {
    every earlier in 0..later {
      keep_apart(walls[earlier], wall, later - earlier, walls.size)
    }
  }

  for later in 1..walls.size {
    for earlier in 0..later {
      common = walls[earlier].intersection(walls[later])
      if common.width() < 0 or common.height() < 0 { continue }

      are_neighbors = later == earlier + 1 or later == earlier + walls.size - 1
      is_one_point = common.width() == 0 and common.height() == 0
      if not (are_neighbors and is_one_point) { fail Flaw.collision(earlier, later) }
    }
  }
}

// The region inside the walls. Along any horizontal line, the walls that it crosses lead into the
// room and out of it by turns.
pub fn Room.inside(self) -> List<Rect> {
  claim is_region(result)
  claim every x: Int, y: Int { layers(result, x, y) == Int(@has(x, y)) }

  bands = region.bands(@walls)
  var slices = List<Rect>()
  for done, Range { from: bottom, to: top } in bands {
    invariant every x: Int, y: Int {
      layers(slices, x, y) == if @has(x, y) { holding(bands[..done], y) } else { 0 }
    }

    slices.append(@slices_between(bottom, top))
  }

  region.strips(slices)
}

fn Room.slices_between(self, bottom: Coordinate, top: Coordinate) -> List<Rect> {
  proved require is_band(@walls, bottom, top)
  claim none_is_empty(result)
  claim every x: Int, y: Int {
    layers(result, x, y) == Int(bottom <= y < top and @has(x, y))
  }

  crossed = @walls.filter(wall => wall.bottom <= bottom < wall.top).map(wall => wall.left).sorted()
  prove every j in 0..crossed.size {
    every i in 0..j { crossed[i] < crossed[j] }
  }

  prove every x: Int {
    @has(x, bottom) == (crossed.count(wall => wall <= x) % 2 == 1)
  }

  prove every x: Int, y: Int {
    if bottom <= y < top { @has(x, y) == @has(x, bottom) }
  }

  prove crossed.size == crossings(@walls, bottom)
  var slices = List<Rect>(), at = 0
  while at + 1 < crossed.size {
    invariant 0 <= at <= crossed.size and at % 2 == 0
    invariant none_is_empty(slices)
    invariant every x: Int, y: Int {
      layers(slices, x, y)
        == Int(bottom <= y < top and crossed[..at].count(wall => wall <= x) % 2 == 1)
    }

    slices.push(Rect { left: crossed[at], bottom, right: crossed[at + 1], top })
    at += 2
  }

  slices
}
