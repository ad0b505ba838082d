// Divides a room into obstacles, movement gaps, and what's left for tiles and grout.
import ./plan { Plan, is_clear_of }
import ./rect { Rect }
import ./region { is_region, layers, none_is_empty }

pub data Floor { tileable: List<Rect>, gap_area: Int, obstacle_area: Int }

pub fn Floor.of(plan: Plan) -> Floor {
  claim is_region(result.tileable)

  // What's left is all of the room that's clear of the gaps and obstacles, and nothing else.
  claim every x: Int, y: Int {
    layers(result.tileable, x, y) == Int(plan.room.has(x, y) and plan.is_clear(x, y))
  }

  // The obstacles go first, so that a spot that's also in a gap counts as an obstacle.
  var tileable = plan.room.inside()
  obstacle_area = keep_clear(edit tileable, plan.obstacles, 0)
  around_obstacles = keep_clear(edit tileable, plan.obstacles, plan.obstacle_gap)
  along_walls = keep_clear(edit tileable, plan.room.walls, plan.wall_gap)
  Floor { tileable, gap_area: around_obstacles + along_walls, obstacle_area }
}

// Removes the things, and a gap around each, and returns the area that it removed.
fn keep_clear(edit floor: List<Rect>, things: [Rect], gap: Int) -> Int {
  claim if none_is_empty(old floor) { none_is_empty(floor) }
  claim every x: Int, y: Int {
    layers(floor, x, y) == if is_clear_of(things, gap, x, y) { layers(old floor, x, y) } else { 0 }
  }

  var removed = 0
  for thing in things {
    hole = thing.grown(gap)
    removed += region.area(region.within(floor, hole))
    floor = region.without(floor, hole)
  }

  removed
}
