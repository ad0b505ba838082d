// Divides a room into obstacles, movement gaps, and what's left for tiles and grout.
import ./cells
import ./plan { Length, Plan, is_clear_of, is_on_site, max_length }
import ./rect { Rect }
import ./region { cell_count, is_region, layers }

// `tileable` is the region that's left to tile, and it goes by that name in the other modules too.
pub data Floor { tileable: List<Rect>, gap_area: Int, obstacle_area: Int }

pub fn Floor.of(plan: Plan) -> Floor {
  claim never panics
  claim is_region(result.tileable) and every rect in result.tileable { is_on_site(rect) }

  // What's left is all of the room that's clear of the gaps and obstacles, and nothing else.
  claim every x: Int, y: Int { layers(result.tileable, x, y) == Int(plan.is_tileable(x, y)) }

  claim result.obstacle_area == cells.total((x, y) => Int(plan.is_obstacle(x, y)))
  claim result.gap_area == cells.total((x, y) => Int(plan.is_gap(x, y)))

  // The obstacles go first, so that a spot that's also in a gap counts as an obstacle.
  var tileable = plan.room.inside()
  spec inside = tileable
  obstacle_area = keep_clear(edit tileable, plan.obstacles, 0)
  spec open = tileable
  proof cells.totals_add(
    (x, y) => Int(plan.is_obstacle(x, y)),
    (x, y) => layers(open, x, y),
    (x, y) => layers(inside, x, y),
  )
  around_obstacles = keep_clear(edit tileable, plan.obstacles, plan.obstacle_gap)
  along_walls = keep_clear(edit tileable, plan.room.walls, plan.wall_gap)
  proof cells.totals_add(
    (x, y) => Int(plan.is_gap(x, y)),
    (x, y) => layers(tileable, x, y),
    (x, y) => layers(open, x, y),
  )
  prove every x: Int, y: Int {
    if plan.room.has(x, y) {
      -max_length <= x < 2 * max_length and -max_length <= y < 2 * max_length
    }
  }

  prove every rect in tileable {
    layers(tileable, rect.left, rect.bottom) > 0
      and layers(tileable, rect.right - 1, rect.top - 1) > 0
  }

  Floor { tileable, gap_area: around_obstacles + along_walls, obstacle_area }
}

// Removes the things, and a gap around each, and returns the area that it removed.
fn keep_clear(edit tileable: List<Rect>, things: [Rect], gap: Length) -> Int {
  proved require is_region(tileable) and every thing in things { is_on_site(thing) }
  claim never panics
  claim result == cell_count(old tileable) - cell_count(tileable)
  claim is_region(tileable)
  claim every x: Int, y: Int {
    layers(tileable, x, y)
      == if is_clear_of(things, gap, x, y) { layers(old tileable, x, y) } else { 0 }
  }

  var removed = 0
  for thing in things {
    invariant removed == cell_count(old tileable) - cell_count(tileable)

    spec before = tileable
    hole = thing.grown(gap)
    taken = region.within(tileable, hole)
    removed += region.area(taken)
    tileable = region.without(tileable, hole)
    proof cells.totals_add(
      (x, y) => layers(taken, x, y),
      (x, y) => layers(tileable, x, y),
      (x, y) => layers(before, x, y),
    )
  }

  removed
}
