// Reads the file that describes a job. README.md gives its format.
import ./millimeters
import ./plan { Length, Plan, Shift, Shifts, Side, max_length, max_shifts }
import ./rect { Point, Rect }
import ./region
import ./room { Flaw, Room }

// The line is none if the mistake is something that's missing.
pub data Mistake { line: Int?, message: Text }

table Keyword  | word: Str      | operands: Str      | repeats: Bool {
  tile         | "tile"         | "WIDTH HEIGHT"     | false
  joint        | "joint"        | "WIDTH"            | false
  gap          | "gap"          | "WIDTH"            | false
  obstacle_gap | "obstacle-gap" | "WIDTH"            | false
  corner       | "corner"       | "X Y"              | true
  obstacle     | "obstacle"     | "X Y WIDTH HEIGHT" | true
  stagger      | "stagger"      | "SHIFT ..."        | false
}

fn Keyword.usage(self) -> Text { "`{@word} {@operands}`" }

// The least that an operand may be, in tenths of a millimeter.
table minimum(keyword: Keyword, operand: Str) -> Int {
  _                               | "X" or "Y" => -max_length
  :joint or :gap or :obstacle_gap | _          => 0
  _                               | _          => 1
}

// One line of the file that isn't blank, with the words after its keyword.
data Entry { line: Int, keyword: Keyword, words: List<Str> }

data Corner { line: Int, point: Point }
data Obstacle { line: Int, rect: Rect }

// What the lines have said, before they're checked against each other.
data Draft {
  tile: (Side, Side)? = none,
  joint: Length? = none,
  wall_gap: Length? = none,
  obstacle_gap: Length? = none,
  corners: List<Corner> = [],
  obstacles: List<Obstacle> = [],
  stagger: Entry? = none,  // Its shifts depend on the tile and the joint, which may come later.
}

// Only the first mistake is reported, in the order of the steps here.
pub fn read(text: Str) -> Plan {
  refuse_odd_breaks(text)
  draft = read_lines(text)
  (tile_width, tile_height) = draft.tile else fail missing(:tile)
  joint = draft.joint else fail missing(:joint)
  wall_gap = draft.wall_gap else fail missing(:gap)
  room = read_room(draft.corners)
  refuse_outside(draft.obstacles, room)
  shifts = if draft.stagger is some(entry) { entry.shifts(tile_width + joint) } else { [] }
  Plan {
    room,
    obstacles: draft.obstacles.map(obstacle => obstacle.rect),
    tile_width,
    tile_height,
    joint,
    wall_gap,
    obstacle_gap: draft.obstacle_gap else wall_gap,
    shifts,
  }
}

fn missing(keyword: Keyword) -> Mistake {
  Mistake { line: none, message: "there's no line {keyword.usage()}" }
}

// Some editors show these as a new line, so a comment would seem to end at one.
table odd_break(character: Char) -> Str? {
  '\r'       => "a lone carriage return (U+000D)"
  '\u{b}'    => "a vertical tab (U+000B)"
  '\u{c}'    => "a form feed (U+000C)"
  '\u{85}'   => "a next-line character (U+0085)"
  '\u{2028}' => "a line separator (U+2028)"
  '\u{2029}' => "a paragraph separator (U+2029)"
  else       => none
}

fn refuse_odd_breaks(text: Str) {
  var line = 1
  for character in text.replace("\r\n", "\n").chars {
    if character == '\n' { line += 1 }
    name = odd_break(character) else continue
    advice = "end each line with a line feed, or a carriage return and line feed"
    fail Mistake { line, message: "{name} isn't allowed; {advice}" }
  }
}

fn read_lines(text: Str) -> Draft {
  var draft = Draft {}, given_on = Map<Keyword, Int>()
  for index, whole_line in text.trim_prefix("\u{feff}").lines() {
    line = index + 1
    words = whole_line.cut('#').0.words().list()
    if words.is_empty() { continue }

    keyword = read_keyword(line, words[0])
    draft.add(Entry { line, keyword, words: words[1..] })
    if not keyword.repeats and given_on.get(keyword) is some(first) {
      fail Mistake { line, message: "`{keyword.word}` was already given on line {first}" }
    }

    given_on[keyword] = line
  }

  draft
}

fn read_keyword(line: Int, word: Str) -> Keyword {
  Keyword.all.first_where(keyword => keyword.word == word) else {
    known = Keyword.all.map(keyword => keyword.word).join(", ")
    fail Mistake { line, message: "`{word}` isn't one of {known}" }
  }
}

fn Draft.add(edit self, take entry: Entry) {
  match entry.keyword {
    :tile => {
      [width, height] = entry.lengths() else panic("a tile has two operands")
      @tile = (width, height)
    }
    :joint => @joint = entry.lengths()[0]
    :gap => @wall_gap = entry.lengths()[0]
    :obstacle_gap => @obstacle_gap = entry.lengths()[0]
    :corner => {
      [x, y] = entry.lengths() else panic("a corner has two operands")
      @corners.push(Corner { line: entry.line, point: Point { x, y } })
    }
    :obstacle => {
      [left, bottom, width, height] = entry.lengths() else panic("an obstacle has four operands")
      rect = Rect { left, bottom, right: left + width, top: bottom + height }
      @obstacles.push(Obstacle { line: entry.line, rect })
    }
    :stagger => @stagger = entry
  }
}

// A number in range for each of its keyword's operands.
fn Entry.lengths(self) -> List<Int> {
  operands = @keyword.operands.words().list()
  if @words.size != operands.size {
    fail Mistake { line: @line, message: "expected {@keyword.usage()}" }
  }

  var numbers = List<Int>()
  for at, word in @words {
    least = minimum(@keyword, operands[at])
    if millimeters.read(word) is some(number) and least <= number <= max_length {
      numbers.push(number)
    } else {
      range = "from {millimeters.text(least)} to {millimeters.text(max_length)}"
      message = "{operands[at]} must be millimeters {range}, with at most one decimal, not `{word}`"
      fail Mistake { line: @line, message }
    }
  }

  numbers
}

// The advice on a shift that's under 1 mm comes ahead of any other bad shift, even an earlier one.
fn Entry.shifts(self, pitch: Int) -> Shifts {
  Entry { line, keyword, words } = self
  if not (1 <= words.size <= max_shifts) {
    fail Mistake { line, message: "expected {keyword.usage()}, with 1 to {max_shifts} shifts" }
  }

  readings = words.map(word => read_shift(word, pitch))
  if readings.find(:under_1_mm) is some(at) {
    advice = "write a part of the pitch as a fraction, such as `1/2`"
    fail Mistake { line, message: "a shift of `{words[at]}` is under 1 mm; {advice}" }
  }

  var shifts = List<Shift>()
  for at, reading in readings {
    :good(shift) = reading else {
      length = "millimeters from 0 to {millimeters.text(pitch - 1)}, with at most one decimal"
      fraction = "a fraction A/B with 0 < A < B <= {max_denominator}"
      fail Mistake { line, message: "SHIFT must be {length}, or {fraction}, not `{words[at]}`" }
    }

    shifts.push(shift)
  }

  shifts
}

// Whoever writes 0.5 or 0.33 means that part of the pitch, and not rows that look straight.
type ShiftReading = good(Shift) | under_1_mm | bad

const max_denominator = 100

// A fraction of the pitch that's rounded down, or a length.
fn read_shift(word: Str, pitch: Int) -> ShiftReading {
  if word.cut('/') is (above, some(below)) {
    numerator = above.parse_digits(10) else return :bad
    denominator = below.parse_digits(10) else return :bad
    is_in_range = 0 < numerator < denominator <= max_denominator
    return if is_in_range { :good(pitch * numerator / denominator) } else { :bad }
  }

  match millimeters.read(word) {
    some(1..=9) => :under_1_mm
    some(tenths) => if 0 <= tenths < pitch { :good(tenths) } else { :bad }

    // It's refused either way. But one like 0.25, which isn't a length, still gets the advice.
    none => if word.to_float() is some(number) and 0.0 < number < 1.0 { :under_1_mm } else { :bad }
  }
}

fn read_room(corners: [Corner]) -> Room {
  Room.from_corners(corners.map(corner => corner.point)) catch flaw { fail explain(flaw, corners) }
}

fn explain(flaw: Flaw, corners: [Corner]) -> Mistake {
  (line, message): (Int?, Text) = match flaw {
    :too_few_corners => (none, "a room needs at least four lines {Keyword.corner.usage()}")
    :repeated_corner(at) => (corners[at].line, "the next corner is the same as this one")
    :slanted(at) =>
      (corners[at].line, "the wall from here to the next corner isn't horizontal or vertical")
    :collision(earlier, later) => (
      corners[later].line,
      "the wall from here runs into the wall from line {corners[earlier].line}",
    )
  }

  Mistake { line, message }
}

// An obstacle may reach into a wall. One that misses the room altogether is a typing mistake.
fn refuse_outside(obstacles: [Obstacle], room: Room) {
  inside = room.inside()
  for Obstacle { line, rect } in obstacles {
    if region.within(inside, rect).is_empty() {
      fail Mistake { line, message: "this obstacle is outside the room" }
    }
  }
}
