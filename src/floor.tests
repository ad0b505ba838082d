import ./shapes { box, drawn, plain_plan, plan_of }

test "the gap follows the walls around an inside corner" {
  corners = [(0, 0), (7, 0), (7, 4), (4, 4), (4, 6), (0, 6)]
  floor = Floor.of(Plan { ..plan_of(corners), wall_gap: 1 })
  expect region.strips(floor.tileable)
    == region.strips(drawn([".##", ".##", ".#####", ".#####", ""]))
  expect (floor.gap_area, floor.obstacle_area) == (22, 0)
}

test "an alcove that's no wider than two gaps is left bare" {
  corners = [(0, 0), (9, 0), (9, 9), (5, 9), (5, 6), (0, 6)]
  floor = Floor.of(Plan { ..plan_of(corners), wall_gap: 2 })
  expect region.strips(floor.tileable) == [box(2, 2, 7, 4)]
}

test "an obstacle has its own gap" {
  floor = Floor.of(Plan { ..plain_plan(20, 20), obstacles: [box(8, 8, 10, 11)], obstacle_gap: 2 })
  expect (floor.obstacle_area, floor.gap_area, region.area(floor.tileable)) == (6, 36, 358)
}

test "obstacles that overlap each other, a gap or a wall are counted once" {
  obstacles: List<Rect> = [box(-5, -5, 3, 3), box(2, 2, 4, 4)]
  floor = Floor.of(Plan { ..plain_plan(10, 10), obstacles, wall_gap: 1 })
  expect (floor.obstacle_area, floor.gap_area, region.area(floor.tileable)) == (12, 31, 57)
}
