// Lays the tiles at the best position of the grid, and accounts for the whole room.
import ./floor { Floor }
import ./grid { Grid }
import ./plan { Plan }
import ./rect { Rect }
import ./region { all_layers, is_region, layers }
import ./search
import ./width

// One connected piece of a cut tile. Rows count from 1 at the bottom, and columns from 1 at the
// left.
pub type Piece { pub row: Int, pub column: Int, pub readonly parts: List<Rect>, pub width: Int }
  claim not @parts.is_empty() and is_region(@parts)

pub data Areas { whole_tiles: Int, cut_pieces: Int, grout: Int, gaps: Int, obstacles: Int }

pub fn Areas.total(self) -> Int { @whole_tiles + @cut_pieces + @grout + @gaps + @obstacles }

pub data Layout {
  grid: Grid,
  whole_count: Int,
  first_whole: Rect?,
  pieces: List<Piece>,  // Row by row from the bottom, and from left to right.
  areas: Areas,
}

// The gaps, the obstacles and the joints take up the whole room.
pub type NothingToTile {}

pub fn Layout.best_for(plan: Plan) -> Layout {
  // No piece enters a gap or an obstacle.
  claim if succeeds {
    every piece in result.pieces {
      every x: Int, y: Int {
        if layers(piece.parts, x, y) > 0 { plan.is_clear(x, y) }
      }
    }
  }

  // No position has a wider narrowest piece than the one that's laid.
  claim if succeeds {
    measured = width.spans(Floor.of(plan).tileable, min(plan.tile_width, plan.tile_height))
    every x in 0..plan.tile_width + plan.joint {
      every y in 0..plan.tile_height + plan.joint {
        width.narrowest_cut(measured, search.grid_at(plan, x, y))
          <= width.narrowest_cut(measured, result.grid)
      }
    }
  }

  floor = Floor.of(plan)
  if floor.tileable.is_empty() { fail NothingToTile {} }

  whole_width: Int = min(plan.tile_width, plan.tile_height)
  spans = width.spans(floor.tileable, whole_width)
  layout = lay(floor, search.best_grid(plan, spans))
  if layout.whole_count == 0 and layout.pieces.is_empty() { fail NothingToTile {} }

  // Each side of these is worked out without the other, so a bug stops here and not on site.
  narrowest = layout.pieces.map(piece => piece.width).min() else whole_width
  if narrowest != width.narrowest_cut(spans, layout.grid) {
    panic("the narrowest piece isn't what the search expected")
  }

  if layout.areas.total() != plan.room.area { panic("the areas don't add up to the room") }

  layout
}

fn lay(floor: Floor, grid: Grid) -> Layout {
  proved require is_region(floor.tileable)
  claim result.grid == grid
  claim every piece in result.pieces { is_on(piece.parts, floor.tileable) }

  box = region.bounds(floor.tileable)
  first_row = grid.rows.first_after(box.bottom)
  first_column = grid.columns.first_after(box.left)
  var whole_count = 0, first_whole: Rect? = none, pieces = List<Piece>()
  for row in first_row..=grid.rows.last_before(box.top) {
    course = grid.tile(first_column, row)
    row_floor =
      region.within(floor.tileable, Rect { ..box, bottom: course.bottom, top: course.top })
    for column in first_column..=grid.columns.last_before(box.right) {
      tile = grid.tile(column, row)
      match fit(tile, row_floor) {
        :whole => {
          whole_count += 1
          if first_whole is none { first_whole = tile }
        }
        :cut(shapes) => for parts in shapes {
          pieces.push(Piece {
            row: row - first_row + 1,
            column: column - first_column + 1,
            parts,
            width: width.of_piece(parts),
          })
        }
      }
    }
  }

  areas = Areas {
    whole_tiles: whole_count * grid.columns.tile * grid.rows.tile,
    cut_pieces: pieces.sum(piece => region.area(piece.parts)),
    grout: floor.tileable.sum(rect => grid.grout_in(rect)),
    gaps: floor.gap_area,
    obstacles: floor.obstacle_area,
  }

  Layout { grid, whole_count, first_whole, pieces, areas }
}

spec fn is_on(parts: [Rect], floor: [Rect]) -> Bool {
  every x: Int, y: Int { layers(parts, x, y) <= layers(floor, x, y) }
}

// A tile that's off the floor is cut into no pieces.
type Fit = whole | cut(List<List<Rect>>)

fn fit(tile: Rect, floor: [Rect]) -> Fit {
  proved require is_region(floor)

  // A tile is only left whole if there's floor under all of it.
  claim if result is :whole { is_on([tile], floor) }

  // Otherwise, its pieces cover just the floor that's under it.
  claim if result is :cut(shapes) {
    every x: Int, y: Int {
      all_layers(shapes, x, y) == if tile.has(x, y) { layers(floor, x, y) } else { 0 }
    }
  }

  claim if result is :cut(shapes) {
    every shape in shapes {
      is_on(shape, floor) and not shape.is_empty() and is_region(shape)
    }
  }

  parts = region.within(floor, tile)
  if region.covers(parts, tile) { :whole } else { :cut(region.separate(parts)) }
}
