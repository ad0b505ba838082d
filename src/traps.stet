// Which positions of the grid leave a piece that's too narrow.
//
// Whether a tile cuts a span short depends on its X and on its Y, each by itself. So the places
// where it does are rectangles, and so are the positions of the grid that put some tile there.
import ./grid { Grid, Offset }
import ./plan { Length, Plan, Side }
import ./rect { Coordinate, Rect }
import ./search { grid_at }
import ./width { Span }

// This has room for any coordinate or offset, less a tile or a repeat.
pub type Place = Int where -1_000_000_000 <= it <= 1_000_000_000

// It includes `from`, but not `to`.
pub data Range { from: Place, to: Place }

fn Range.has(self, at: Int) -> Bool { @from <= at < @to }

// A block of places for a tile's lower left corner, or of positions of the grid.
pub data Trap { xs: Range, ys: Range }

// The starts of a tile that has some of what's between `from` and `to`.
pub fn touching(from: Coordinate, to: Coordinate, tile: Side) -> Range {
  if from < to { Range { from: from - tile + 1, to } } else { Range { from, to } }
}

// The starts of a tile that has all of it.
fn covering(from: Coordinate, to: Coordinate, tile: Side) -> Range {
  if from < to { Range { from: to - tile, to: from + 1 } } else { Range { from, to } }
}

// The starts of a tile that has some of it, but less than `width`.
fn clipping(from: Coordinate, to: Coordinate, tile: Side, width: Length) -> List<Range> {
  if to - from < width { return [touching(from, to, tile)] }

  [Range { from: from - tile + 1, to: from - tile + width }, Range { from: to - width + 1, to }]
}

// Where a tile has some of the span, and it's shorter there than `width`.
fn tile_traps(span: Span, plan: Plan, width: Length) -> List<Trap> {
  Rect { left, bottom, right, top } = span.box()
  (across, up) = (plan.tile_width, plan.tile_height)
  match span {
    :across(_) =>
      clipping(left, right, across, width).map(xs => Trap { xs, ys: touching(bottom, top, up) })
    :up(_) =>
      clipping(bottom, top, up, width).map(ys => Trap { xs: touching(left, right, across), ys })
    :neck(_, length) if length < width => [
      Trap { xs: covering(left, right, across), ys: covering(bottom, top, up) },
    ]
    :neck(_, _) => []
  }
}

// The offsets, within one repeat, that put a tile's start in the range if it's `shift` past them.
fn wrapped(starts: Range, shift: Offset, repeat: Offset) -> List<Range> {
  from = (starts.from - shift).floor_mod(repeat)
  to = from + min(starts.to - starts.from, repeat)
  if to <= from { return [] }
  if to <= repeat { return [Range { from, to }] }

  [Range { from, to: repeat }, Range { from: 0, to: to - repeat }]
}

// The positions that put a tile, from any row of the pattern, in the trap.
fn grid_traps(trap: Trap, origin: Grid) -> List<Trap> {
  var found = List<Trap>()
  for row in 0..origin.pattern_size() {
    for xs in wrapped(trap.xs, origin.columns_in(row).offset, origin.columns.pitch()) {
      for ys in wrapped(trap.ys, origin.rows.start(row), origin.repeat_height()) {
        found.push(Trap { xs, ys })
      }
    }
  }

  found
}

// A stepped wall has tens of thousands of traps, so they're also kept on shelves by their Ys.
const shelf_count = 64

// All of the positions that leave a piece that's too narrow. Each list goes from left to right.
pub type Traps {
  pub readonly all: List<Trap>,
  shelves: List<List<Trap>>,
  shelf_height: Offset,
  pitch: Offset,
}

pub fn Traps.narrower_than(width: Length, plan: Plan, floor: [Span]) -> Traps {
  origin = grid_at(plan, 0, 0)
  var all =
    floor.flat_map(span => tile_traps(span, plan, width)).flat_map(trap => grid_traps(trap, origin))
  all.sort_by_int(trap => trap.xs.from)
  shelf_height = origin.repeat_height().ceil_div(shelf_count)
  shelves = List.filled_by(shelf_count, at => {
    all.filter(trap => trap.ys.from < (at + 1) * shelf_height and at * shelf_height < trap.ys.to)
  })

  Traps { all, shelves, shelf_height, pitch: origin.columns.pitch() }
}

// The Xs that are in no trap at some Y, from left to right. All the others stay trapped from there
// up to `until`.
pub data Openings { free: List<Range>, until: Int }

pub fn Traps.openings_at(self, y: Offset) -> Openings {
  var free = List<Range>(), until = Int.max_value(), x = 0
  for trap in @shelves[y / @shelf_height] {
    if not trap.ys.has(y) or trap.xs.to <= x { continue }

    if x < trap.xs.from { free.push(Range { from: x, to: trap.xs.from }) }
    x = trap.xs.to
    until = min(until, trap.ys.to)
  }

  if x < @pitch { free.push(Range { from: x, to: @pitch }) }
  Openings { free, until }
}
