// Everything that the tile setter tells us about a job. Lengths are in tenths of a millimeter.
import ./rect { Rect }
import ./room { Room }

// One kilometer. Within this distance of 0, 0, every area fits in an Int.
pub const max_length = 10_000_000

pub type Length = Int where 0 <= it <= max_length
pub type Side = Int where 1 <= it <= max_length

pub const max_shifts = 5

// How far a row lies to the right of its pattern's first row. It's less than a tile and a joint.
pub type Shift = Int where 0 <= it < 2 * max_length

// One for each row of a pattern after its first, going up. Straight rows have none.
pub type Shifts = List<Shift> where it.size <= max_shifts

pub data Plan {
  room: Room,
  obstacles: List<Rect>,
  tile_width: Side,
  tile_height: Side,
  joint: Length,
  wall_gap: Length,
  obstacle_gap: Length,
  shifts: Shifts = [],
} where room.walls.all(wall => is_on_site(wall)) and obstacles.all(post => is_on_site(post))

// Its pattern repeats after one tile and one joint across, and after all of its rows and their
// joints up. These are for claims, and the code asks a Grid.
pub spec fn Plan.repeat_width(self) -> Int { @tile_width + @joint }

pub spec fn Plan.repeat_height(self) -> Int { (@shifts.size + 1) * (@tile_height + @joint) }

// An obstacle may start at the limit, and be as large as the limit.
pub fn is_on_site(rect: Rect) -> Bool {
  -max_length <= rect.left <= rect.right <= 2 * max_length
    and -max_length <= rect.bottom <= rect.top <= 2 * max_length
}

// Each cell of the room has just one of these three uses.
pub spec fn Plan.is_obstacle(self, x: Int, y: Int) -> Bool {
  @room.has(x, y) and any post in @obstacles { post.holds(x, y) }
}

pub spec fn Plan.is_gap(self, x: Int, y: Int) -> Bool {
  @room.has(x, y) and not @is_obstacle(x, y) and not @is_clear(x, y)
}

pub spec fn Plan.is_tileable(self, x: Int, y: Int) -> Bool { @room.has(x, y) and @is_clear(x, y) }

// Whether the cell at x, y keeps its distance from every wall and every obstacle.
pub spec fn Plan.is_clear(self, x: Int, y: Int) -> Bool {
  is_clear_of(@room.walls, @wall_gap, x, y) and is_clear_of(@obstacles, @obstacle_gap, x, y)
}

pub spec fn is_clear_of(things: [Rect], gap: Int, x: Int, y: Int) -> Bool {
  every thing in things {
    max(thing.left - (x + 1), x - thing.right) >= gap
      or max(thing.bottom - (y + 1), y - thing.top) >= gap
  }
}
