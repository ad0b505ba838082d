import ./shapes { Hole, SmallGrid, box, punched }
import ./width { narrowest_cut }

test "a floor of 32 leaves no piece under 5 at three offsets of a tile of 10" {
  plan = shapes.plain_plan(32, 20)
  traps = Traps.narrower_than(5, plan, shapes.spans([box(0, 0, 32, 20)], 10))
  expect traps.openings_at(0).free == [Range { from: 5, to: 8 }]
  expect traps.openings_at(1) == Openings { free: [], until: 5 }
}

test "a position is trapped just when it leaves a narrower piece" (
  holes: List<Hole>,
  small: SmallGrid,
) {
  plan = small.plan()
  origin = grid_at(plan, 0, 0)
  whole = min(plan.tile_width, plan.tile_height)
  spans = shapes.spans(punched(holes), whole)
  wanted = each(0..=whole)
  traps = Traps.narrower_than(wanted, plan, spans)
  for y in 0..origin.repeat_height() {
    Openings { free, until } = traps.openings_at(y)
    last = min(until, origin.repeat_height()) - 1
    for x in 0..origin.repeat_width() {
      is_free = free.any(xs => xs.has(x))
      expect is_free == (narrowest_cut(spans, grid_at(plan, x, y)) >= wanted)
      expect is_free or narrowest_cut(spans, grid_at(plan, x, last)) < wanted
    }
  }
}
