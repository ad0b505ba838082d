// Finds the position of the grid whose narrowest piece is widest.
//
// The grid repeats, so sliding it by one tile and one joint in each direction covers every
// position. That's 36 million positions for a tile of 600 mm, and nearly all of them are ruled out
// by what their columns alone, or their rows alone, would cut.
import ./grid { Axis, Grid, Offset, rows_slide_together }
import ./plan { Length, Plan, Side, max_length }
import ./rect { Coordinate, Rect }
import ./width { Span, narrowest_cut, no_tile_is_cut_shorter }

part staggered, proofs/search

type Direction = across | up

// A span, as the tiles of one direction meet it.
data Stretch { from: Coordinate, to: Coordinate }

// One place for the columns, or for the rows. Wherever the others go, some piece is no wider than
// the ceiling.
data Slide { axis: Axis, ceiling: Int }

pub fn grid_at(plan: Plan, x: Offset, y: Offset) -> Grid {
  Grid {
    columns: Axis { tile: plan.tile_width, joint: plan.joint, offset: x },
    rows: Axis { tile: plan.tile_height, joint: plan.joint, offset: y },
    shifts: plan.shifts,
  }
}

// It's the plan's grid, slid by less than one repeat of its pattern.
pub spec fn is_slid(plan: Plan, grid: Grid) -> Bool {
  grid == grid_at(plan, grid.columns.offset, grid.rows.offset)
    and grid.columns.offset < plan.tile_width + plan.joint
    and grid.rows.offset < plan.repeat_height()
}

// Of straight positions that tie, it takes the preferred columns, and then the preferred rows.
pub fn best_grid(plan: Plan, floor: [Span]) -> Grid {
  claim is_slid(plan, result)
  claim every x in 0..plan.tile_width + plan.joint {
    every y in 0..plan.repeat_height() {
      narrowest_cut(floor, grid_at(plan, x, y)) <= narrowest_cut(floor, result)
    }
  }

  if not plan.shifts.is_empty() { return best_staggered(plan, floor) }

  columns = slides(floor, :across, plan.tile_width, plan.joint)
  rows = slides(floor, :up, plan.tile_height, plan.joint)
  best = first_best(floor, plan.joint, columns, rows)
  prove every x in 0..plan.tile_width + plan.joint {
    every y in 0..plan.repeat_height() {
      narrowest_cut(floor, grid_at(plan, x, y)) <= narrowest_cut(floor, best)
    }
  }

  best
}

fn first_best(floor: [Span], joint: Length, columns: [Slide], rows: [Slide]) -> Grid {
  proved require every column in columns { column.axis.offset <= 2 * max_length }
  proved require every column in columns {
    every row in rows {
      narrowest_cut(floor, Grid { columns: column.axis, rows: row.axis })
        <= min(column.ceiling, row.ceiling)
    }
  }

  claim not result.is_staggered()
  claim columns.any(column => column.axis == result.columns)
    and rows.any(row => row.axis == result.rows)
  claim every column in columns {
    is_no_better(floor, column, rows, narrowest_cut(floor, result))
  }

  highest_row = rows.map(row => row.ceiling).max() else panic("there's a place for the rows")
  avoidable = floor.filter(span => is_avoidable(span, joint))
  var column_suspect = 0, row_suspects = List.filled(rows.size, 0)
  var best = Grid { columns: columns[0].axis, rows: rows[0].axis }
  var to_beat = narrowest_cut(floor, best)
  for done, column in columns {
    invariant to_beat == narrowest_cut(floor, best)

    // Skipping is safe: whatever was skipped or tried so far is no better than the best.
    invariant every earlier in columns[..done] { is_no_better(floor, earlier, rows, to_beat) }

    if min(column.ceiling, highest_row) <= to_beat { continue }
    spec to_beat_before = to_beat
    for at, row in rows {
      invariant to_beat >= to_beat_before
      invariant is_no_better(floor, column, rows[..at], to_beat)

      if min(column.ceiling, row.ceiling) <= to_beat { continue }

      grid = Grid { columns: column.axis, rows: row.axis }
      if is_any_cut_to(avoidable, grid, to_beat, edit column_suspect, edit row_suspects[at]) {
        prove narrowest_cut(floor, grid) <= to_beat
        continue
      }

      narrowest = narrowest_cut(floor, grid)
      if narrowest > to_beat {
        best = grid
        to_beat = narrowest
      }
    }
  }

  best
}

// A stepped wall has hundreds of spans, but one that spoils a position nearly always spoils others
// with the same columns or the same rows. So it first tries the two that last did, by their
// indexes.
fn is_any_cut_to(
  spans: [Span],
  grid: Grid,
  width: Int,
  edit column_suspect: Int,
  edit row_suspect: Int,
) -> Bool {
  claim result == spans.any(span => is_cut_to(span, grid, width))

  for suspect in [column_suspect, row_suspect] {
    if spans.get(suspect) is some(span) and is_cut_to(span, grid, width) { return true }
  }

  found = spans.find_where(span => is_cut_to(span, grid, width)) else return false
  column_suspect = found
  row_suspect = found
  true
}

// Whether the grid leaves some of the span that's no longer than this.
fn is_cut_to(span: Span, grid: Grid, width: Int) -> Bool {
  span.cut_width(grid) is some(cut) and cut <= width
}

spec fn is_no_better(floor: [Span], column: Slide, rows: [Slide], width: Int) -> Bool {
  every row in rows {
    narrowest_cut(floor, Grid { columns: column.axis, rows: row.axis }) <= width
  }
}

// Whether a joint that runs the same way as the span can take it away. The ceilings leave these
// out.
fn is_avoidable(span: Span, joint: Length) -> Bool {
  match span {
    :across(strip) => strip.height() <= joint
    :up(strip) => strip.width() <= joint
    :neck(_, _) => true
  }
}

fn stretch_of(span: Span, direction: Direction) -> Stretch? {
  match (span, direction) {
    (:across(strip), :across) => Stretch { from: strip.left, to: strip.right }
    (:up(strip), :up) => Stretch { from: strip.bottom, to: strip.top }
    else => none
  }
}

// Every place for the tiles of one direction, with the preferred ones first.
fn slides(floor: [Span], direction: Direction, tile: Side, joint: Length) -> List<Slide> {
  claim every slide in result { slide.axis.tile == tile and slide.axis.joint == joint }
  claim every slide in result { slide.ceiling == ceiling(floor, direction, slide.axis) }
  claim every slide in result { 0 <= slide.axis.offset < tile + joint }
  claim every offset in 0..tile + joint {
    any slide in result { slide.axis.offset == offset }
  }

  var found = List<Slide>()
  for offset in 0..tile + joint {
    axis = Axis { tile, joint, offset }
    found.push(Slide { axis, ceiling: ceiling(floor, direction, axis) })
  }

  stretches = Set.of(floor.filter_map(span => stretch_of(span, direction))).keys()

  // The last of a tie is settled from the floor's own edge, so the plan's origin has no part in it.
  edge = stretches.map(stretch => stretch.from).min() else return found
  found.sort_by(slide => {
    (preference(slide.axis, stretches), (slide.axis.offset - edge).floor_mod(tile + joint))
  })

  found
}

// A sort key that prefers the longest shortest cut, then the longest next one, and so on. Without
// it, one narrow piece that no position avoids would excuse others as narrow along every wall. A
// stretch that lies in a joint is as good as a whole tile.
fn preference(axis: Axis, stretches: [Stretch]) -> List<Int> {
  cuts_key(stretches.map(stretch => axis.shortest_cut(stretch.from, stretch.to) else axis.tile))
}

fn cuts_key(cuts: [Int]) -> List<Int> { cuts.sorted().map(length => -length) }

// The shortest cut that this axis makes, wherever the tiles of the other direction go.
fn ceiling(floor: [Span], direction: Direction, axis: Axis) -> Int {
  claim never panics
  claim result <= axis.tile
  claim every grid: Grid {
    if is_part_of(axis, direction, grid) { narrowest_cut(floor, grid) <= result }
  }

  var shortest: Int = axis.tile
  for span in floor {
    if is_avoidable(span, axis.joint) { continue }
    stretch = stretch_of(span, direction) else continue
    length = axis.shortest_cut(stretch.from, stretch.to) else continue
    proof cut_is_unavoidable(floor, span, direction, axis, stretch, length)
    shortest = min(shortest, length)
  }

  shortest
}

spec fn is_part_of(axis: Axis, direction: Direction, grid: Grid) -> Bool {
  grid.columns.joint == grid.rows.joint
    and if direction == :up {
      axis == grid.rows
    } else {
      axis == grid.columns and not grid.is_staggered()
    }
}
