// Which positions of the grid leave a piece that's too narrow.
//
// Whether a tile cuts a span short depends on its X and on its Y, each by itself. So the corners
// of the tiles that do make up rectangles, and so do the positions of the grid with such a tile.
import ./grid { Grid, Offset, grid_at }
import ./plan { Length, Plan, Side }
import ./range { Range, recurs_if_held }
import ./rect { Coordinate, Rect }
import ./width { Span, narrowest_cut }

part proofs/traps

// A block of tiles' lower left corners, or of positions of the grid.
pub data Trap { xs: Range, ys: Range }

spec fn is_trapped(traps: [Trap], x: Int, y: Int) -> Bool {
  any trap in traps { trap.xs.holds(x) and trap.ys.holds(y) }
}

// The starts of a tile that has some of what's between `from` and `to`.
pub fn touching(from: Coordinate, to: Coordinate, tile: Side) -> Range {
  if from < to { Range { from: from - tile + 1, to } } else { Range { from, to } }
}

// The starts of a tile that has all of it.
fn covering(from: Coordinate, to: Coordinate, tile: Side) -> Range {
  if from < to { Range { from: to - tile, to: from + 1 } } else { Range { from, to } }
}

// The starts of a tile that has some of it, but less than `width`.
fn clipping(from: Coordinate, to: Coordinate, tile: Side, width: Length) -> List<Range> {
  if to - from < width { return [touching(from, to, tile)] }

  [Range { from: from - tile + 1, to: from - tile + width }, Range { from: to - width + 1, to }]
}

// Where a tile has some of the span, and it's shorter there than `width`.
fn tile_traps(span: Span, plan: Plan, width: Length) -> List<Trap> {
  proved require width <= min(plan.tile_width, plan.tile_height)
  claim every x: Int, y: Int {
    is_trapped(result, x, y) == is_short_at(span, plan, width, x, y)
  }

  Rect { left, bottom, right, top } = span.box()
  (across, up) = (plan.tile_width, plan.tile_height)
  match span {
    :across(_) =>
      clipping(left, right, across, width).map(xs => Trap { xs, ys: touching(bottom, top, up) })
    :up(_) =>
      clipping(bottom, top, up, width).map(ys => Trap { xs: touching(left, right, across), ys })
    :neck(_, length) if length < width => [
      Trap { xs: covering(left, right, across), ys: covering(bottom, top, up) },
    ]
    :neck(_, _) => []
  }
}

// The offsets, within one repeat, that put a tile's start in the range if it's `shift` past them.
fn wrapped(starts: Range, shift: Offset, repeat: Offset) -> List<Range> {
  proved require repeat > 0
  claim every range in result { 0 <= range.from < range.to <= repeat }
  claim every at in 0..repeat {
    (any range in result { range.holds(at) }) == starts.recurs_at(at + shift, repeat)
  }

  from = (starts.from - shift).floor_mod(repeat)
  to = from + min(starts.to - starts.from, repeat)
  if to <= from { return [] }
  if to <= repeat { return [Range { from, to }] }

  [Range { from, to: repeat }, Range { from: 0, to: to - repeat }]
}

// The positions that put a tile, from any row of the pattern, in the trap.
fn grid_traps(trap: Trap, plan: Plan) -> List<Trap> {
  claim every found in result { found.is_within(plan.repeat_width()) }
  claim every x in 0..plan.repeat_width() {
    every y in 0..plan.repeat_height() { is_trapped(result, x, y) == trap.catches(plan, x, y) }
  }

  origin = grid_at(plan, 0, 0)
  var found = List<Trap>()
  for row in 0..origin.pattern_size() {
    invariant every x in 0..plan.repeat_width() {
      every y in 0..plan.repeat_height() {
        is_trapped(found, x, y) == any done in 0..row { trap.catches_row(plan, done, x, y) }
      }
    }

    across = wrapped(trap.xs, origin.columns_in(row).offset, origin.repeat_width())
    up = wrapped(trap.ys, origin.rows.start(row), origin.repeat_height())
    added = blocks(across, up)
    prove every x in 0..plan.repeat_width() {
      every y in 0..plan.repeat_height() {
        is_trapped(added, x, y) == trap.catches_row(plan, row, x, y)
      }
    }

    found.append(added)
  }

  found
}

// Each range across, with each range up.
fn blocks(across: [Range], up: [Range]) -> List<Trap> {
  claim every trap: Trap {
    result.has(trap) == (across.has(trap.xs) and up.has(trap.ys))
  }

  claim every x: Int, y: Int {
    is_trapped(result, x, y)
      == ((any xs in across { xs.holds(x) }) and any ys in up { ys.holds(y) })
  }

  across.flat_map(xs => up.map(ys => Trap { xs, ys }))
}

// A stepped wall has tens of thousands of traps, so they're also kept on shelves by their Ys.
const shelf_count = 64

// All of the positions that leave a piece that's too narrow. Each list goes from left to right.
pub type Traps {
  pub readonly all: List<Trap>,
  shelves: List<List<Trap>>,
  shelf_height: Offset,
  repeat_width: Offset,
}
  claim @shelves.size == shelf_count and every trap in @all { trap.is_within(@repeat_width) }
  claim every at, shelf in @shelves {
    is_shelf(shelf, @all, at * @shelf_height, (at + 1) * @shelf_height)
  }

pub spec fn Traps.hold(self, x: Int, y: Int) -> Bool { is_trapped(@all, x, y) }

// They're the size of this plan's repeat.
pub spec fn Traps.fit(self, plan: Plan) -> Bool {
  @repeat_width == plan.repeat_width() and plan.repeat_height() <= shelf_count * @shelf_height
}

pub fn Traps.narrower_than(width: Length, plan: Plan, spans: [Span]) -> Traps {
  proved require width <= min(plan.tile_width, plan.tile_height)
  claim never panics
  claim result.fit(plan)
  claim every x in 0..plan.repeat_width() {
    every y in 0..plan.repeat_height() {
      result.hold(x, y) == (narrowest_cut(spans, grid_at(plan, x, y)) < width)
    }
  }

  var all = List<Trap>()
  for done, span in spans {
    invariant every x in 0..plan.repeat_width() {
      every y in 0..plan.repeat_height() {
        is_trapped(all, x, y)
          == any earlier in spans[..done] { is_cut_short(earlier, grid_at(plan, x, y), width) }
      }
    }

    all.append(span_traps(span, plan, width))
  }

  all.sort_by_int(trap => trap.xs.from)
  origin = grid_at(plan, 0, 0)
  shelf_height = origin.repeat_height().ceil_div(shelf_count)
  shelves =
    List.filled_by(shelf_count, at => shelf(all, at * shelf_height, (at + 1) * shelf_height))
  Traps { all, shelves, shelf_height, repeat_width: origin.repeat_width() }
}

// The positions that cut this span shorter than `width`.
fn span_traps(span: Span, plan: Plan, width: Length) -> List<Trap> {
  proved require width <= min(plan.tile_width, plan.tile_height)
  claim every trap in result { trap.is_within(plan.repeat_width()) }
  claim every x in 0..plan.repeat_width() {
    every y in 0..plan.repeat_height() {
      is_trapped(result, x, y) == is_cut_short(span, grid_at(plan, x, y), width)
    }
  }

  for_tile = tile_traps(span, plan, width)
  var found = List<Trap>()
  for done, trap in for_tile {
    invariant every x in 0..plan.repeat_width() {
      every y in 0..plan.repeat_height() {
        is_trapped(found, x, y) == any earlier in for_tile[..done] { earlier.catches(plan, x, y) }
      }
    }

    found.append(grid_traps(trap, plan))
  }

  prove every x in 0..plan.repeat_width() {
    every y in 0..plan.repeat_height() {
      is_trapped(found, x, y) == is_cut_short(span, grid_at(plan, x, y), width)
    }
  } by {
    short_cut_is_caught(span, for_tile, plan, width, x, y)
    catch_is_cut_short(span, for_tile, plan, width, x, y)
  }

  found
}

fn shelf(all: [Trap], bottom: Int, top: Int) -> List<Trap> {
  proved require is_from_left(all)
  claim is_shelf(result, all, bottom, top)

  all.filter(trap => trap.ys.from < top and bottom < trap.ys.to)
}

// The Xs that are in no trap at some Y, from left to right. All the others stay trapped from there
// up to `until`.
pub data Openings { free: List<Range>, until: Int }

pub fn Traps.openings_at(self, y: Offset) -> Openings {
  proved require y < shelf_count * @shelf_height
  claim never panics
  claim result.until > y
  claim every xs in result.free { @are_clear_of(xs, y) }
  claim if result.free.is_empty() {
    every x in 0..@repeat_width {
      every above in y..result.until { @hold(x, above) }
    }
  }

  nearby = @shelves[y / @shelf_height]
  prove every trap in @all {
    if trap.ys.holds(y) { nearby.has(trap) }
  }

  var free = List<Range>(), until = Int.max_value(), x = 0
  for done, trap in nearby {
    invariant until > y and 0 <= x <= @repeat_width
    invariant every xs in free { @are_clear_of(xs, y) }
    invariant every earlier in nearby[..done] {
      if earlier.ys.holds(y) { earlier.xs.to <= x }
    }

    invariant if free.is_empty() {
      every passed in 0..x {
        every above in y..until { @hold(passed, above) }
      }
    }

    if not trap.ys.has(y) or trap.xs.to <= x { continue }

    if x < trap.xs.from { free.push(Range { from: x, to: trap.xs.from }) }
    x = trap.xs.to
    until = min(until, trap.ys.to)
  }

  if x < @repeat_width { free.push(Range { from: x, to: @repeat_width }) }
  Openings { free, until }
}

pub spec fn Traps.are_clear_of(self, xs: Range, y: Int) -> Bool {
  0 <= xs.from < xs.to <= @repeat_width and every x in xs.from..xs.to { not @hold(x, y) }
}
