// Lays the tiles at the best position of the grid, and accounts for the whole room.
import ./cells
import ./floor { Floor }
import ./grid { Grid, grid_at, max_index, one_repeat, one_row, tiles_are_in_order }
import ./plan { Plan, is_on_site, max_length }
import ./rect { Coordinate, Rect }
import ./region {
  all_layers, cell_count, is_connected, is_part_of, is_region, layers, none_is_empty,
}
import ./search
import ./width { is_thinnest }

part proofs/layout

// One connected piece of a cut tile. Rows count from 1 at the bottom, and columns from 1 at the
// left of their own row.
pub type Piece {
  pub row: Int,
  pub column: Int,
  pub readonly parts: List<Rect>,
  pub readonly width: Int,
  pub tile: ProofOnly<Rect>,  // The tile that it's cut from.
}
  claim is_one_piece(@parts)

  // It's as wide as its thinnest arm or neck.
  claim is_thinnest(@width, @parts)
  claim every box: Rect {
    if region.is_within(@parts, box) { @width <= min(box.width(), box.height()) }
  }

spec fn is_one_piece(parts: [Rect]) -> Bool {
  parts.size > 0 and is_region(parts) and is_connected(parts)
}

pub data Areas { whole_tiles: Int, cut_pieces: Int, grout: Int, gaps: Int, obstacles: Int }

pub fn Areas.total(self) -> Int { @whole_tiles + @cut_pieces + @grout + @gaps + @obstacles }

pub data Layout {
  grid: Grid,
  row_starts: List<Int>,  // From row 1, for one repeat of the pattern.
  whole_count: Int,
  first_whole: Rect?,
  whole: ProofOnly<List<Rect>>,  // There can be millions, so the program only keeps the two above.
  pieces: List<Piece>,           // Row by row from the bottom, and from left to right.
  areas: Areas,
}

// How many whole tiles and cut pieces lie on the cell at x, y.
pub spec fn Layout.tiles_on(self, x: Int, y: Int) -> Int {
  layers(@whole, x, y) + pieces_on(@pieces, x, y)
}

spec fn pieces_on(pieces: [Piece], x: Int, y: Int) -> Int {
  pieces.sum(piece => layers(piece.parts, x, y))
}

// The width of its narrowest piece, whole or cut.
pub spec fn Layout.narrowest(self) -> Int {
  opaque

  claim result <= @grid.whole_width() and every piece in @pieces { result <= piece.width }
  claim result == @grid.whole_width() or any piece in @pieces { result == piece.width }

  if @pieces.min_by(piece => piece.width) is some(piece) {
    min(piece.width, @grid.whole_width())
  } else {
    @grid.whole_width()
  }
}

// Whether these are the tiles that its grid makes of the floor.
pub spec fn Layout.is_laid_on(self, tileable: [Rect]) -> Bool {
  are_whole(@whole, @grid) and are_cut(@pieces, @grid, tileable) and every x: Int, y: Int {
    @tiles_on(x, y) == if @grid.is_tiled(x, y) { layers(tileable, x, y) } else { 0 }
  }
}

spec fn are_whole(tiles: [Rect], grid: Grid) -> Bool {
  every tile in tiles { grid.is_tile(tile) }
}

spec fn are_cut(pieces: [Piece], grid: Grid, tileable: [Rect]) -> Bool {
  every piece in pieces {
    grid.is_tile(piece.tile) and is_cut_from(piece.parts, piece.tile, tileable)
  }
}

// The tile doesn't fit whole, and the parts are a piece of it that can't be made any larger.
spec fn is_cut_from(parts: [Rect], tile: Rect, tileable: [Rect]) -> Bool {
  opaque
  (any x: Int, y: Int { tile.holds(x, y) and layers(tileable, x, y) == 0 })
    and is_part_of(parts, tile, tileable)
}

// A grid of the plan's tiles, joints and pattern, slid by less than one repeat.
pub spec fn is_position(plan: Plan, grid: Grid) -> Bool {
  (columns, rows) = (grid.columns, grid.rows)
  columns.tile == plan.tile_width
    and rows.tile == plan.tile_height
    and columns.joint == plan.joint
    and rows.joint == plan.joint
    and grid.shifts == plan.shifts
    and 0 <= columns.offset < columns.tile + columns.joint
    and 0 <= rows.offset < plan.repeat_height()
}

// Whether the plan's pattern has this tile, if one in its first row has its corner at x, y. That's
// worked out from the plan alone, in whole repeats, so it shares no mistake with the Grid.
pub spec fn is_in_pattern(tile: Rect, plan: Plan, x: Int, y: Int) -> Bool {
  opaque
  any at, shift in [0] + plan.shifts {
    (tile.bottom - y).floor_mod(plan.repeat_height()) == at * (plan.tile_height + plan.joint)
      and (tile.left - x - shift).floor_mod(plan.repeat_width()) == 0
  }
}

// The gaps, the obstacles and the joints take up the whole room.
pub type NothingToTile {}

// Whether some tile of the grid would lie on some of the floor.
pub spec fn meets_floor(grid: Grid, plan: Plan) -> Bool {
  any x: Int, y: Int { plan.is_tileable(x, y) and grid.is_tiled(x, y) }
}

// Whether the floor has a square that's too wide and too tall to lie in the joints.
pub spec fn has_room_for_tile(plan: Plan) -> Bool {
  any left: Coordinate, bottom: Coordinate {
    every x in left..left + plan.joint + 1 {
      every y in bottom..bottom + plan.joint + 1 { plan.is_tileable(x, y) }
    }
  }
}

// It uses no ports, so neither the time nor chance can settle a tie.
pub fn Layout.best_for(plan: Plan) -> Layout uses nothing {
  // Nothing overflows. Only the check against the outline's own area isn't proved to pass.
  claim never panics except [areas_disagree]
  claim terminates

  // A plan is only refused if some position would lay no tile, so a real floor never is.
  claim if fails {
    any grid: Grid { is_position(plan, grid) and not meets_floor(grid, plan) }
  }

  claim if has_room_for_tile(plan) { succeeds }
  claim if succeeds { meets_floor(result.grid, plan) }

  // The tiles and pieces are just those that one position of the grid makes of the floor.
  claim if succeeds { result.is_laid_on(Floor.of(plan).tileable) }
  claim if succeeds { is_position(plan, result.grid) }
  claim if succeeds {
    result.whole_count == result.whole.size and result.first_whole == result.whole.first()
  }

  // Every tile, whole or cut, lies just where the pattern puts it, however many repeats away.
  claim if succeeds {
    (x, y) = (result.grid.columns.offset, result.grid.rows.offset)
    (every tile in result.whole { is_in_pattern(tile, plan, x, y) })
      and every piece in result.pieces { is_in_pattern(piece.tile, plan, x, y) }
  }

  // No tile, whole or cut, enters a gap or an obstacle, or lies outside the room.
  claim if succeeds {
    every x: Int, y: Int {
      if result.tiles_on(x, y) > 0 { plan.room.has(x, y) and plan.is_clear(x, y) }
    }
  }

  // Nor does the first whole tile, which the setter starts from.
  claim if succeeds and result.first_whole is some(tile) {
    result.grid.is_tile(tile) and every x: Int, y: Int {
      if tile.holds(x, y) { plan.is_tileable(x, y) }
    }
  }

  // Each other cell of the room has exactly one tile on it, unless it's in a joint.
  claim if succeeds {
    every x: Int, y: Int {
      if plan.is_tileable(x, y) { result.tiles_on(x, y) == Int(result.grid.is_tiled(x, y)) }
    }
  }

  // Each area is the number of cells that have that use, and together they're the room's.
  claim if succeeds {
    result.areas.whole_tiles == cell_count(result.whole)
      and result.areas.cut_pieces == cells.total((x, y) => pieces_on(result.pieces, x, y))
      and result.areas.grout
        == cells.total((x, y) => Int(plan.is_tileable(x, y) and not result.grid.is_tiled(x, y)))
      and result.areas.gaps == cells.total((x, y) => Int(plan.is_gap(x, y)))
      and result.areas.obstacles == cells.total((x, y) => Int(plan.is_obstacle(x, y)))
  }

  claim if succeeds {
    result.areas.total() == cells.total((x, y) => Int(plan.room.has(x, y)))
  }

  // No position has a wider narrowest piece than the one that's laid.
  claim if succeeds {
    every other: Layout {
      if other.is_laid_on(Floor.of(plan).tileable) and is_position(plan, other.grid) {
        other.narrowest() <= result.narrowest()
      }
    }
  }

  floor = Floor.of(plan)
  proof every_grid_meets_a_real_floor(plan)
  prove is_position(plan, grid_at(plan, 0, 0))
  if floor.tileable.is_empty() { fail NothingToTile {} }

  choice = search.best_position(plan, floor.tileable)
  layout = lay(floor, choice.grid)
  proof is_bare_if_it_misses_the_floor(plan, floor.tileable, layout)
  if layout.whole_count == 0 and layout.pieces.is_empty() { fail NothingToTile {} }

  proof no_row_drifts(plan, layout.grid)
  proof whole_tiles_are_on_the_floor(layout, floor.tileable)
  proof no_layout_is_wider(plan, floor.tileable, choice.spans, layout)
  proof measure_is_true(layout, floor.tileable, choice.spans)
  proof uses_add_up(plan, floor.tileable, layout)

  // Each side of these is worked out without the other, so a bug stops here and not on site.
  whole_width: Int = min(plan.tile_width, plan.tile_height)
  narrowest = layout.pieces.map(piece => piece.width).min() else whole_width
  if narrowest != choice.narrowest { panic("the narrowest piece isn't what the search expected") }

  if layout.areas.total() != plan.room.area { areas_disagree() }

  layout
}

fn areas_disagree() -> never { panic("the areas don't add up to the room") }

fn lay(floor: Floor, grid: Grid) -> Layout {
  proved require floor.tileable.size > 0 and is_region(floor.tileable)
  proved require every rect in floor.tileable { is_on_site(rect) }
  claim never panics
  claim result.grid == grid
  claim result.is_laid_on(floor.tileable)
  claim result.areas.whole_tiles == cell_count(result.whole)
  claim result.areas.cut_pieces == cells.total((x, y) => pieces_on(result.pieces, x, y))
  claim result.areas.grout == cells.total((x, y) => grout_on(floor.tileable, grid, x, y))
  claim 0 <= result.areas.whole_tiles <= cells.most
    and 0 <= result.areas.cut_pieces <= cells.most
    and 0 <= result.areas.grout <= cells.most
  claim result.areas.gaps == floor.gap_area and result.areas.obstacles == floor.obstacle_area
  claim result.whole_count == result.whole.size and result.first_whole == result.whole.first()

  box = region.bounds(floor.tileable)
  prove region.is_around(
    Rect { left: -max_length, bottom: -max_length, right: 2 * max_length, top: 2 * max_length },
    box,
  )
  (first_row, last_row) = (grid.rows.first_after(box.bottom), grid.rows.last_before(box.top))
  var whole_count = 0, first_whole: Rect? = none, pieces = List<Piece>()
  spec var whole = List<Rect>()
  for row in first_row..last_row + 1 {
    invariant whole_count == whole.size and first_whole == whole.first()
    invariant are_whole(whole, grid) and are_cut(pieces, grid, floor.tileable)

    // The rows below this one are done.
    invariant every x: Int, y: Int {
      layers(whole, x, y) + pieces_on(pieces, x, y)
        == if y < grid.rows.edge(row) and grid.is_tiled(x, y) {
          layers(floor.tileable, x, y)
        } else {
          0
        }
    }

    proof one_repeat(grid.rows, row)
    proof one_row(grid, row)
    proof tiles_are_in_order(grid.rows, first_row, row, last_row)
    columns = grid.columns_in(row)
    (first_column, last_column) = (columns.first_after(box.left), columns.last_before(box.right))
    first_tile = grid.tile(first_column, row)
    in_row =
      region.within(floor.tileable, Rect { ..box, bottom: first_tile.bottom, top: first_tile.top })
    for column in first_column..last_column + 1 {
      invariant 0 <= whole_count <= (row - first_row) * 3 * max_index + column - first_column
      invariant whole_count == whole.size and first_whole == whole.first()

      // So are the tiles to the left of this one.
      invariant every x: Int, y: Int {
        is_done = y < first_tile.bottom or (y < first_tile.top and x < columns.edge(column))
        layers(whole, x, y) + pieces_on(pieces, x, y)
          == if is_done and grid.is_tiled(x, y) { layers(floor.tileable, x, y) } else { 0 }
      }

      proof one_repeat(columns, column)
      proof tiles_are_in_order(columns, first_column, column, last_column)
      tile = grid.tile(column, row)
      match fit(tile, in_row, proof_only(floor.tileable)) {
        :whole => {
          whole_count += 1
          if first_whole is none { first_whole = tile }
          spec whole = whole + [tile]
        }
        :cut(shapes) =>
          pieces.append(numbered(shapes, tile, row - first_row + 1, column - first_column + 1))
      }
    }
  }

  prove every x: Int, y: Int { layers(whole, x, y) >= 0 and pieces_on(pieces, x, y) >= 0 }
  proof cells.count_is_bounded((x, y) => layers(whole, x, y))
  proof whole_tiles_count_cells(whole, grid)
  areas = Areas {
    whole_tiles: whole_count * grid.columns.tile * grid.rows.tile,
    cut_pieces: cut_area(pieces),
    grout: grout_area(floor.tileable, grid),
    gaps: floor.gap_area,
    obstacles: floor.obstacle_area,
  }

  row_starts =
    List.filled_by(grid.pattern_size(), at => grid.columns_in(first_row + at).start_from(box.left))
  Layout { grid, row_starts, whole_count, first_whole, whole: proof_only(whole), pieces, areas }
}

fn cut_area(pieces: [Piece]) -> Int {
  proved require every x: Int, y: Int { 0 <= pieces_on(pieces, x, y) <= 1 }
  claim never panics
  claim result == cells.total((x, y) => pieces_on(pieces, x, y)) and 0 <= result <= cells.most

  proof pieces_count_cells(pieces)
  proof cells.count_is_bounded((x, y) => pieces_on(pieces, x, y))
  prove every piece in pieces { cell_count(piece.parts) >= 0 }
  prove every at in 0..pieces.size + 1 {
    0 <= pieces[..at].sum(piece => cell_count(piece.parts)) <= cells.most
  }

  pieces.sum(piece => region.area(piece.parts))
}

fn grout_area(tileable: [Rect], grid: Grid) -> Int {
  proved require is_region(tileable)
  claim never panics
  claim result == cells.total((x, y) => grout_on(tileable, grid, x, y))
    and 0 <= result <= cells.most

  proof grout_counts_cells(tileable, grid)
  proof cells.count_is_bounded((x, y) => grout_on(tileable, grid, x, y))

  var area = 0
  for at, rect in tileable {
    invariant area == tileable[..at].sum(done => grid.grout_cells(done))

    area += grid.grout_in(rect)
  }

  area
}

fn numbered(shapes: [List<Rect>], tile: Rect, row: Int, column: Int) -> List<Piece> {
  proved require every shape in shapes { is_one_piece(shape) }
  claim every piece in result {
    piece.tile == tile and any shape in shapes { piece.parts == shape }
  }

  claim every x: Int, y: Int { pieces_on(result, x, y) == all_layers(shapes, x, y) }

  var pieces = List<Piece>()
  for parts in shapes {
    pieces.push(Piece { row, column, parts, width: width.of_piece(parts), tile: proof_only(tile) })
  }

  pieces
}

// A tile that's off the floor is cut into no pieces.
type Fit = whole | cut(List<List<Rect>>)

// `nearby` has all of the floor that's under the tile.
fn fit(tile: Rect, nearby: [Rect], tileable: ProofOnly<List<Rect>>) -> Fit {
  proved require is_region(tileable) and not tile.is_empty()
  proved require every x: Int, y: Int {
    if tile.has(x, y) { layers(nearby, x, y) == layers(tileable, x, y) }
  }

  // A tile is only left whole if there's floor under all of it.
  claim if result is :whole {
    every x: Int, y: Int {
      if tile.has(x, y) { layers(tileable, x, y) == 1 }
    }
  }

  // Otherwise, its pieces cover just the floor that's under it.
  claim if result is :cut(shapes) {
    every x: Int, y: Int {
      all_layers(shapes, x, y) == if tile.has(x, y) { layers(tileable, x, y) } else { 0 }
    }
  }

  claim if result is :cut(shapes) {
    every shape in shapes { is_cut_from(shape, tile, tileable) and is_one_piece(shape) }
  }

  parts = region.within(nearby, tile)
  if region.covers(parts, tile) { return :whole }

  shapes = region.separate(parts)
  prove every shape in shapes { is_part_of(shape, tile, tileable) } by {
    prove every x: Int, y: Int { layers(shape, x, y) <= all_layers(shapes, x, y) }
    unfold region.is_closed_in(shape, parts)
  }

  :cut(shapes)
}

spec fn grout_on(tileable: [Rect], grid: Grid, x: Int, y: Int) -> Int {
  if grid.is_tiled(x, y) { 0 } else { layers(tileable, x, y) }
}
