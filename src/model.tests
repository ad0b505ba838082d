// A slow model of the spec, which works one cell at a time and calls none of the program's code.
import ./rect { Point, Rect }
import ./shapes { winding }

pub type Cell = (Int, Int)

pub data Job {
  corners: List<Point>,
  obstacles: List<Rect>,
  tile: (Int, Int),
  joint: Int,
  wall_gap: Int,
  obstacle_gap: Int,
  shifts: List<Int> = [],
}

pub type Use = outside | obstacle | gap | tileable

pub fn Job.use_of(self, x: Int, y: Int) -> Use {
  if not @is_in_room(x, y) { return :outside }
  if @is_in_obstacle(x, y) { return :obstacle }
  if square_around(x, y, @wall_gap).any(cell => not @is_in_room(cell.0, cell.1)) { return :gap }
  if square_around(x, y, @obstacle_gap).any(cell => @is_in_obstacle(cell.0, cell.1)) { return :gap }
  :tileable
}

fn Job.is_in_room(self, x: Int, y: Int) -> Bool { winding(@corners, x, y) != 0 }

fn Job.is_in_obstacle(self, x: Int, y: Int) -> Bool {
  @obstacles.any(box => box.left <= x < box.right and box.bottom <= y < box.top)
}

fn square_around(x: Int, y: Int, reach: Int) -> List<Cell> {
  cells_between((x - reach, y - reach), (x + reach, y + reach))
}

fn cells_between(a: Cell, b: Cell) -> List<Cell> {
  var cells = List<Cell>()
  for y in min(a.1, b.1)..=max(a.1, b.1) {
    for x in min(a.0, b.0)..=max(a.0, b.0) { cells.push((x, y)) }
  }

  cells
}

// Every cell of the rectangle around these corners, and of a border around that.
pub fn cells_near(corners: [Point]) -> List<Cell> {
  (xs, ys) = (corners.map(corner => corner.x).sorted(), corners.map(corner => corner.y).sorted())
  cells_between((xs[0] - 1, ys[0] - 1), (xs[xs.size - 1], ys[ys.size - 1]))
}

// The cells that an outline and its holes enclose, sorted.
pub fn enclosed(loops: [List<Point>]) -> List<Cell> {
  cells_near(loops.flat_map(corners => corners))
    .filter(((x, y)) => loops.sum(corners => winding(corners, x, y)) != 0)
    .sorted()
}

pub fn Job.cells(self, use: Use) -> List<Cell> {
  cells_near(@corners).filter(cell => @use_of(cell.0, cell.1) == use)
}

// Whether a walk along the walls, one unit at a time, never slants or comes to a point twice.
pub fn is_sound_outline(corners: [Point]) -> Bool {
  var visited = List<Cell>()
  for at, from in corners {
    to = corners[(at + 1) % corners.size]
    if (from.x == to.x) == (from.y == to.y) { return false }
    visited.extend(cells_between((from.x, from.y), (to.x, to.y)).filter(p => p != (to.x, to.y)))
  }

  corners.size >= 4 and Set.of(visited).size == visited.size
}

// Every whole tile and cut piece when a tile of the pattern's first row has its corner at `start`,
// each as its sorted cells.
pub fn Job.pieces(self, floor_cells: [Cell], start: Cell) -> List<List<Cell>> {
  var tiles = Map<Cell, Set<Cell>>()
  for (x, y) in floor_cells {
    column = tile_at(x - @corner_in_row(start, y), @tile.0, @joint) else continue
    row = tile_at(y - start.1, @tile.1, @joint) else continue
    tiles.get_or_insert((column, row), Set()).add((x, y))
  }

  var pieces = List<List<Cell>>()
  for _, edit cells in tiles {
    while not cells.is_empty() { pieces.push(flood(edit cells)) }
  }

  pieces.sorted()
}

// The width and the height at which the pattern repeats.
pub fn Job.repeat(self) -> (Int, Int) {
  (@tile.0 + @joint, (@shifts.size + 1) * (@tile.1 + @joint))
}

// Which row of the pattern is at height y, counting from 0.
fn Job.pattern_row(self, start: Cell, y: Int) -> Int {
  (y - start.1).floor_mod(@repeat().1) / (@tile.1 + @joint)
}

// The X of one tile's left edge, in the row at height y.
pub fn Job.corner_in_row(self, start: Cell, y: Int) -> Int {
  row = @pattern_row(start, y)
  if row == 0 { start.0 } else { start.0 + @shifts[row - 1] }
}

pub fn tile_at(distance: Int, tile: Int, joint: Int) -> Int? {
  if distance.floor_mod(tile + joint) < tile { distance.floor_div(tile + joint) } else { none }
}

// Removes one connected piece from the cells.
fn flood(edit cells: Set<Cell>) -> List<Cell> {
  var piece = List<Cell>(), waiting: List<Cell> = [cells.keys()[0]]
  while waiting.pop() is some((x, y)) {
    if not cells.has((x, y)) { continue }
    _ = cells.swap_remove((x, y))
    piece.push((x, y))
    waiting.extend([(x - 1, y), (x + 1, y), (x, y - 1), (x, y + 1)])
  }

  piece.sorted()
}

// The least distance between two cells that aren't tile, and have nothing but tile between them.
pub fn width_of(piece: [Cell]) -> Int {
  tile = Set.of(piece)
  rim = Set.of(piece.flat_map(cell => square_around(cell.0, cell.1, 1))).difference(tile).keys()
  var least = piece.size
  for a in rim {
    for b in rim {
      (apart_x, apart_y) = (max((a.0 - b.0).abs() - 1, 0), max((a.1 - b.1).abs() - 1, 0))
      distance = (apart_x * apart_x + apart_y * apart_y).isqrt()
      if 0 < distance < least
          and cells_between(a, b).all(cell => cell == a or cell == b or tile.has(cell)) {
        least = distance
      }
    }
  }

  least
}

// The width of the narrowest piece, for each position of the grid.
pub fn Job.narrowest_by_start(self, floor_cells: [Cell]) -> Map<Cell, Int> {
  starts = cells_between((0, 0), (@repeat().0 - 1, @repeat().1 - 1))
  Map.of(starts, start => {
    (
      start,
      @pieces(floor_cells, start).map(piece => width_of(piece)).min() else min(@tile.0, @tile.1),
    )
  })
}

pub fn Job.best_start(self, floor_cells: [Cell], narrowest_by_start: Map<Cell, Int>) -> Cell {
  if not @shifts.is_empty() {
    return @best_staggered_start(floor_cells, narrowest_by_start)
  }

  turned = floor_cells.map(((x, y)) => (y, x))
  across = List.filled_by(@tile.0 + @joint, x => @cuts_across(floor_cells, @tile.0, _ => x))
  up = List.filled_by(@tile.1 + @joint, y => @cuts_across(turned, @tile.1, _ => y))
  ranks = narrowest_by_start.map(((x, y), narrowest) => {
    from_left = first_start(floor_cells, x, @tile.0 + @joint)
    from_bottom = first_start(turned, y, @tile.1 + @joint)
    all = (across[x] + up[y]).sorted()
    (narrowest, all, across[x], -from_left, up[y], -from_bottom, (x, y))
  })

  best = ranks.max() else panic("there's a position")
  best.6
}

fn Job.best_staggered_start(self, floor_cells: [Cell], narrowest_by_start: Map<Cell, Int>) -> Cell {
  turned = floor_cells.map(((x, y)) => (y, x))
  widest = narrowest_by_start.values().max()
  ranks = narrowest_by_start.keys()
    .filter(start => narrowest_by_start[start] == widest)
    .map(start => {
      rows = @cuts_across(turned, @tile.1, _ => start.1)
      from_bottom = first_start(turned, start.1, @tile.1 + @joint)

      // A stretch is only cut by the row that it lies in.
      columns = @cuts_across(floor_cells, @tile.0, y => {
        tile_at(y - start.1, @tile.1, @joint).map(_ => @corner_in_row(start, y))
      })

      first_row = @pattern_row(start, @height_of_row_1(floor_cells, start))
      all = (columns + rows).sorted()
      (all, rows, -from_bottom, columns, -first_row, -@row_starts(floor_cells, start)[0], start)
    })

  best = ranks.max() else panic("there's a position")
  best.6
}

// The lowest height, from the floor's bottom edge up, that isn't in a joint.
fn Job.height_of_row_1(self, floor_cells: [Cell], start: Cell) -> Int {
  var y = floor_cells.map(cell => cell.1).min() else 0
  while tile_at(y - start.1, @tile.1, @joint) is none { y += 1 }
  y
}

// The start of row 1 and of those above it, for one repeat of the pattern.
pub fn Job.row_starts(self, floor_cells: [Cell], start: Cell) -> List<Int> {
  List.filled_by(@shifts.size + 1, row => {
    y = @height_of_row_1(floor_cells, start) + row * (@tile.1 + @joint)
    first_start(floor_cells, @corner_in_row(start, y), @tile.0 + @joint)
  })
}

// The X of the first tile that doesn't start to the left of the floor.
fn first_start(floor_cells: [Cell], offset: Int, pitch: Int) -> Int {
  var x = floor_cells.map(cell => cell.0).min() else 0
  while (x - offset) % pitch != 0 { x += 1 }
  x
}

// README.md's list of cuts: the shortest cut in each distinct horizontal stretch of floor, from the
// shortest up. A larger list is preferred. `edge_at` gives the X of one tile's left edge at a
// height, or none if nothing is cut there.
fn Job.cuts_across(self, floor_cells: [Cell], tile: Int, edge_at: fn(Int) -> Int?) -> List<Int> {
  cells = Set.of(floor_cells)
  var cuts = Map<(Int, Int), List<Int>>()
  for (from, y) in floor_cells {
    if cells.has((from - 1, y)) { continue }
    var to = from, lengths = Map<Int, Int>()
    while cells.has((to, y)) {
      if edge_at(y) is some(edge) and tile_at(to - edge, tile, @joint) is some(index) {
        lengths.increment(index)
      }

      to += 1
    }

    cuts.get_or_insert((from, to), []).extend(lengths.values())
  }

  cuts.values().map(lengths => lengths.min() else tile).sorted()
}
