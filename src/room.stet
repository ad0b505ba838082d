// The outline of a room.
import ./rect { Point, Rect }
import ./region

// Its walls are all horizontal or vertical, and each meets only its two neighbors.
pub type Room { pub readonly walls: List<Rect>, pub readonly area: Int }

// Each number is the index of the corner at which a wall starts.
pub type Flaw = too_few_corners | repeated_corner(Int) | slanted(Int) | collision(Int, Int)

// The corners may go either way around, and the last may repeat the first.
pub fn Room.from_corners(listed: [Point]) -> Room {
  is_closed = listed.size > 1 and listed.first() == listed.last()
  corners = if is_closed { listed[..listed.size - 1] } else { listed }
  if corners.size < 4 { fail Flaw.too_few_corners }

  var walls = List<Rect>(), signed_area = 0
  for at, from in corners {
    to = corners[(at + 1) % corners.size]
    if from == to { fail Flaw.repeated_corner(at) }
    if from.x != to.x and from.y != to.y { fail Flaw.slanted(at) }
    walls.push(Rect.between(from, to))
    signed_area += from.x * (to.y - from.y)
  }

  refuse_collisions(walls)
  Room { walls, area: signed_area.abs() }
}

fn refuse_collisions(walls: [Rect]) {
  for later in 1..walls.size {
    for earlier in 0..later {
      common = walls[earlier].intersection(walls[later])
      if common.width() < 0 or common.height() < 0 { continue }

      are_neighbors = later == earlier + 1 or later == earlier + walls.size - 1
      is_one_point = common.width() == 0 and common.height() == 0
      if not (are_neighbors and is_one_point) { fail Flaw.collision(earlier, later) }
    }
  }
}

// The region inside the walls. Along any horizontal line, the walls that it crosses lead into the
// room and out of it by turns.
pub fn Room.inside(self) -> List<Rect> {
  var slices = List<Rect>()
  for (bottom, top) in region.bands(@walls) {
    crossed =
      @walls.filter(wall => wall.bottom <= bottom < wall.top).map(wall => wall.left).sorted()
    for pair in crossed.chunks(2) {
      slices.push(Rect { left: pair[0], bottom, right: pair[1], top })
    }
  }

  region.strips(slices)
}
