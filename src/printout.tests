// What the model expects the command to read and to print. It calls none of the program's code.
import random { Rng }
import ./model { Cell, Job, tile_at }
import ./rect { Point }

// A cell is a tenth of a millimeter wide.
fn length(cells: Int) -> Text {
  sign = if cells < 0 { "-" } else { "" }
  (whole, tenths) = (cells.abs() / 10, cells.abs() % 10)
  if tenths == 0 { "{sign}{whole}" } else { "{sign}{whole}.{tenths}" }
}

fn place(cell: Cell) -> Text { "{length(cell.0)},{length(cell.1)}" }

// A shift of under 1 mm can only be written as a fraction.
fn shift_in(job: Job, cells: Int) -> Text {
  if 0 < cells < 10 { "{cells}/{job.repeat().0}" } else { length(cells) }
}

// The job as a file, with its other lines scattered among the corners.
pub fn file_for(job: Job, edit rng: Rng) -> Text {
  var lines = job.corners.map(corner => "corner {length(corner.x)} {length(corner.y)}")
  if rng.chance(0.3) { lines.push(copy lines[0]) }
  var others = job.obstacles.map(post => {
    numbers = [post.left, post.bottom, post.right - post.left, post.top - post.bottom]
    "obstacle " + numbers.map(number => length(number)).join(" ")
  })

  others.push("tile {length(job.tile.0)} {length(job.tile.1)}")
  others.push("joint {length(job.joint)} # gap 9")
  others.push("gap {length(job.wall_gap)}")
  if job.obstacle_gap != job.wall_gap { others.push("obstacle-gap {length(job.obstacle_gap)}") }
  if not job.shifts.is_empty() {
    others.push("stagger " + job.shifts.map(shift => shift_in(job, shift)).join(" "))
  }

  for line in others { lines.insert(rng.between(0, lines.size), line) }
  lines.join("\n")
}

// The lower left corner and the size of the rectangle around some cells.
fn bounds(cells: [Cell]) -> (Cell, Cell) {
  (xs, ys) = (cells.map(cell => cell.0).sorted(), cells.map(cell => cell.1).sorted())
  ((xs[0], ys[0]), (xs[xs.size - 1] - xs[0] + 1, ys[ys.size - 1] - ys[0] + 1))
}

// Counts from 1, at the first tile that isn't wholly before the edge of the floor.
fn number_from(edge: Int, at: Int, start: Int, tile: Int, joint: Int) -> Int {
  Set.of(
    List.filled_by(at - edge + 1, i => edge + i).filter_map(x => tile_at(x - start, tile, joint))
  ).size
}

data Laid { row: Int, column: Int, lowest: (Int, Int), cells: List<Cell> }

// The whole tiles and the cut pieces, in the order that they should be listed.
fn in_order(job: Job, floor_cells: [Cell], start: Cell) -> List<Laid> {
  (edge, _) = bounds(floor_cells)
  laid = job.pieces(floor_cells, start).map(cells => Laid {
    row: number_from(edge.1, cells[0].1, start.1, job.tile.1, job.joint),
    column: number_from(
      edge.0,
      cells[0].0,
      job.corner_in_row(start, cells[0].1),
      job.tile.0,
      job.joint,
    ),
    lowest: cells.map(((x, y)) => (y, x)).sorted()[0],
    cells,
  })

  laid.sorted_by(piece => (piece.row, piece.column, piece.lowest))
}

fn summary(job: Job, floor_cells: [Cell], start: Cell, whole: [Laid], cut: [Laid]) -> List<Text> {
  repeat = "{length(job.repeat().0)} x {length(job.repeat().1)}"
  first_whole = if whole.is_empty() {
    "none, since every tile is cut"
  } else {
    "lower left corner at {place(whole[0].cells[0])}"
  }

  widths = cut.map(piece => model.width_of(piece.cells))
  narrowest = if widths.min() is some(least) and widths.find(least) is some(at) {
    "{length(least)} mm (piece {at + 1})"
  } else {
    "none, since no tile is cut"
  }

  tiles = Set.of(cut.map(piece => (piece.row, piece.column))).size
  cuts = match cut.size {
    0 => ""
    1 => ", and 1 cut to make 1 piece"
    else => ", and {tiles} cut to make {cut.size} pieces"
  }

  var lines: List<Text> = [
    "Grid position a tile's lower left corner at {place(start)}, repeating every {repeat} mm",
    "First whole tile {first_whole}",
    "Narrowest piece {narrowest}",
    "Tiles {whole.size} whole{cuts}",
  ]
  if not job.shifts.is_empty() {
    starts = job.row_starts(floor_cells, start)
    rows = List.filled_by(starts.size, at => "row {at + 1} at {length(starts[at])}")
    lines.insert(1, "Row starts {rows.join(", ")}, then repeating")
  }

  lines
}

fn area_table(job: Job, floor_cells: [Cell], whole: [Laid], cut: [Laid]) -> List<Text> {
  (in_whole, in_cut) = (whole.sum(tile => tile.cells.size), cut.sum(piece => piece.cells.size))
  areas = [
    ("Whole tiles", in_whole),
    ("Cut pieces", in_cut),
    ("Grout", floor_cells.size - in_whole - in_cut),
    ("Movement gaps", job.cells(:gap).size),
    ("Obstacles", job.cells(:obstacle).size),
    ("Room", model.cells_near(job.corners).size - job.cells(:outside).size),
  ]

  var lines: List<Text> = ["Area m² mm²"]
  for (name, cells) in areas {
    lines.push("{name} 0.00 {cells / 100}.{(cells % 100).zero_pad(2)}")
  }

  lines
}

fn read_corner(word: Str) -> Point {
  [x, y] = word.split(',').map(number => (number.to_float() else F64.infinity()) * 10.0)
    else panic("a corner is X,Y")
  Point {
    x: x.round().to_int() else panic("X is a number"),
    y: y.round().to_int() else panic("Y is a number"),
  }
}

// A printed outline and its holes, which have to turn square at each corner.
fn read_outline(shape: Str) -> List<List<Point>> {
  listed = shape.strip_prefix("outline ") else panic("a shape that's no rectangle has an outline")
  loops =
    listed.split_text("; hole ").map(corners => corners.words().map(word => read_corner(word)))
  for corners in loops {
    for at, corner in corners {
      (next, after) = (corners[(at + 1) % corners.size], corners[(at + 2) % corners.size])
      expect (corner.x == next.x) != (corner.y == next.y)
      expect (corner.x == next.x) != (next.x == after.x)
    }
  }

  loops
}

fn check_piece(line: Str, number: Int, piece: Laid) {
  (corner, (width, height)) = bounds(piece.cells)
  size = "{length(width)} x {length(height)}"
  thinnest = length(model.width_of(piece.cells))
  columns = "{number} {piece.row} {piece.column} {place(corner)} {size} {thinnest} "
  expect line.first_bytes(columns.size) == columns

  shape = line.trim_prefix(columns)
  if piece.cells.size == width * height {
    expect shape == "rectangle"
  } else {
    expect model.enclosed(read_outline(shape))
      == piece.cells.map(((x, y)) => (x - corner.0, y - corner.1))
  }
}

// Checks every word that's printed for a job whose best position is `start`.
pub fn check(printed: Str, job: Job, start: Cell) {
  floor_cells = job.cells(:tileable)
  laid = in_order(job, floor_cells, start)
  whole = laid.filter(piece => piece.cells.size == job.tile.0 * job.tile.1)
  cut = laid.filter(piece => piece.cells.size < job.tile.0 * job.tile.1)
  var head =
    summary(job, floor_cells, start, whole, cut) + [""] + area_table(job, floor_cells, whole, cut)
  if not cut.is_empty() { head.extend(["", "Piece Row Column Place Size Width Shape"]) }

  lines = printed.lines().map(line => line.words().list().join(" "))
  expect lines.first_items(head.size) == head
  expect lines.size == head.size + cut.size
  for at, piece in cut { check_piece(lines[head.size + at], at + 1, piece) }
}

// The runs among these pieces that go one way, which is (1, 0) for across or (0, 1) for up.
fn runs_along(way: Cell, among: [Int], cut: [Laid], job: Job) -> List<List<Int>> {
  (right, up) = (way.0 * (job.tile.0 + job.joint), way.1 * (job.tile.1 + job.joint))
  var runs = List<List<Int>>()
  for first in among {
    if runs.any(run => run.has(first)) { continue }

    var run: List<Int> = [first]
    loop {
      steps = run.size
      tile = (cut[first].column + steps * way.0, cut[first].row + steps * way.1)
      cells = cut[first].cells.map(((x, y)) => (x + steps * right, y + steps * up))
      next =
        among.first_where(at => (cut[at].column, cut[at].row) == tile and cut[at].cells == cells)
      run.push(next else break)
    }

    if run.size > 1 { runs.push(run) }
  }

  runs
}

// The pieces on each line of the short list.
fn folded(cut: [Laid], job: Job) -> List<List<Int>> {
  all = List.filled_by(cut.size, at => at)
  unsplit = all.filter(at => {
    cut.count(other => (other.row, other.column) == (cut[at].row, cut[at].column)) == 1
  })

  across = runs_along((1, 0), unsplit, cut, job)
  runs = across + runs_along((0, 1), not_in(across, unsplit), cut, job)
  (runs + not_in(runs, all).map(at => List.filled(1, at))).sorted()
}

fn not_in(runs: [List<Int>], pieces: [Int]) -> List<Int> {
  pieces.filter(at => not runs.any(run => run.has(at)))
}

fn range(numbers: [Int]) -> Text {
  if Set.of(numbers).size == 1 {
    "{numbers[0]}"
  } else {
    "{numbers[0]}-{numbers[0] + numbers.size - 1}"
  }
}

// Checks every word that --short prints, given the full printout, which `check` has passed.
pub fn check_short(printed: Str, full: Str, job: Job, start: Cell) {
  cut = in_order(job, job.cells(:tileable), start)
    .filter(piece => piece.cells.size < job.tile.0 * job.tile.1)
  if cut.is_empty() {
    expect printed == full
    return
  }

  (lines, full_lines) = (printed.lines(), full.lines())
  above = full_lines.size - cut.size - 1
  expect lines[..above] == full_lines[..above]

  var expected: List<Text> = ["Piece Count Row Column Place Size Width Shape"]
  for run in folded(cut, job) {
    (rows, columns) = (range(run.map(at => cut[at].row)), range(run.map(at => cut[at].column)))
    words = full_lines[above + 1 + run[0]].words().list()
    expected.push("{words[0]} {run.size} {rows} {columns} {words[3..].join(" ")}")
  }

  listed = lines[above..].map(line => line.words().list())
  expect listed.map(words => words.join(" ")) == expected
  expect listed[1..].sum(words => words[1].to_int() else panic("a count is a number")) == cut.size
}
