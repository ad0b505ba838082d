// Writes a layout for the tile setter to read.
import unicode
import ./layout { Areas, Layout, Piece }
import ./millimeters
import ./outline
import ./region
import ./runs

pub fn text(layout: Layout, is_short: Bool = false) -> Text {
  var sections: List<Text> = [summary(layout), area_table(layout.areas)]
  if not layout.pieces.is_empty() {
    sections.push(if is_short { short_cut_list(layout) } else { cut_list(layout.pieces) })
  }

  sections.join("\n")
}

fn summary(layout: Layout) -> Text {
  (columns, rows) = (layout.grid.columns, layout.grid.rows)
  position = point(columns.offset, rows.offset)
  repeat = size(layout.grid.repeat_width(), layout.grid.repeat_height())
  start = if layout.first_whole is some(tile) {
    "lower left corner at {point(tile.left, tile.bottom)}"
  } else {
    "none, since every tile is cut"
  }

  var lines: List<List<Text>> = [
    ["Grid position", "a tile's lower left corner at {position}, repeating every {repeat} mm"],
  ]
  if layout.grid.is_staggered() { lines.push(["Row starts", row_starts(layout.row_starts)]) }
  lines.push(["First whole tile", start])
  lines.push(["Narrowest piece", narrowest(layout.pieces)])
  lines.push(["Tiles", tile_counts(layout)])
  unicode.format_table(lines, [])
}

fn row_starts(starts: [Int]) -> Text {
  var text = ""
  for at, start in starts { text.add("row {at + 1} at {millimeters.text(start)}, ") }
  text + "then repeating"
}

fn narrowest(pieces: [Piece]) -> Text {
  at = pieces.find_min_by(piece => piece.width) else return "none, since no tile is cut"
  "{millimeters.text(pieces[at].width)} mm (piece {at + 1})"
}

fn tile_counts(layout: Layout) -> Text {
  whole = "{layout.whole_count.with_commas()} whole"
  if layout.pieces.is_empty() { return whole }

  cut_count = Set.of(layout.pieces.map(piece => (piece.row, piece.column))).size
  pieces = layout.pieces.size.with_noun("piece", "pieces")
  "{whole}, and {cut_count.with_commas()} cut to make {pieces}"
}

// The square millimeters are exact, so that they can be seen to add up.
fn area_table(areas: Areas) -> Text {
  unicode.format_table(
    [
      ["Area", "m²", "mm²"],
      area_row("Whole tiles", areas.whole_tiles),
      area_row("Cut pieces", areas.cut_pieces),
      area_row("Grout", areas.grout),
      area_row("Movement gaps", areas.gaps),
      area_row("Obstacles", areas.obstacles),
      area_row("Room", areas.total()),
    ],
    [:left, :right, :right],
  )
}

type Hundredths = Decimal(2)

fn area_row(name: Str, area: Int) -> List<Text> {
  square_millimeters = Hundredths.units(area)
  square_meters = square_millimeters.div(1_000_000, :half_up)
  [name, square_meters.text(), square_millimeters.text().with_commas()]
}

fn cut_list(pieces: [Piece]) -> Text {
  var rows: List<List<Text>> = [["Piece", "Row", "Column", "Place", "Size", "Width", "Shape"]]
  for at, piece in pieces {
    rows.push(piece_row(["{at + 1}", "{piece.row}", "{piece.column}"], piece))
  }

  unicode.format_table(rows, [:right, :right, :right, :left, :left, :right, :left])
}

fn short_cut_list(layout: Layout) -> Text {
  var rows: List<List<Text>> = [
    ["Piece", "Count", "Row", "Column", "Place", "Size", "Width", "Shape"],
  ]
  for run in runs.of(layout) {
    first = layout.pieces[run[0]]
    last = layout.pieces[run[run.size - 1]]
    rows.push(
      piece_row(
        [
          "{run[0] + 1}",
          "{run.size}",
          range(first.row, last.row),
          range(first.column, last.column),
        ],
        first,
      )
    )
  }

  unicode.format_table(rows, [:right, :right, :right, :right, :left, :left, :right, :left])
}

// Ends a line of either list with the piece's place, size, width and shape.
fn piece_row(take row: List<Text>, piece: Piece) -> List<Text> {
  box = region.bounds(piece.parts)
  row.reserve(4)  // A row that grew by itself would waste memory, and there can be millions.
  row.push(point(box.left, box.bottom))
  row.push(size(box.width(), box.height()))
  row.push(millimeters.text(piece.width))
  row.push(shape(piece))
  row
}

fn range(first: Int, last: Int) -> Text {
  if first == last { "{first}" } else { "{first}-{last}" }
}

// Its corners are measured from the lower left of the rectangle around it.
fn shape(piece: Piece) -> Text {
  box = region.bounds(piece.parts)
  if region.area(piece.parts) == box.area() { return "rectangle" }

  loops = outline.loops(piece.parts).map(corners => {
    corners.map(corner => point(corner.x - box.left, corner.y - box.bottom)).join(" ")
  })

  "outline " + loops.join("; hole ")
}

fn point(x: Int, y: Int) -> Text { "{millimeters.text(x)},{millimeters.text(y)}" }

fn size(width: Int, height: Int) -> Text {
  "{millimeters.text(width)} x {millimeters.text(height)}"
}
