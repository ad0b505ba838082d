// Reads the file that describes a job. README.md gives its format.
import ./millimeters
import ./plan { Plan, Shifts, max_length, max_shifts }
import ./rect { Point, Rect }
import ./region
import ./room { Flaw, Room }

// The line is none if the mistake is something that's missing.
pub data Mistake { line: Int?, message: Text }

table Keyword  | word: Str      | operands: Str      | repeats: Bool {
  tile         | "tile"         | "WIDTH HEIGHT"     | false
  joint        | "joint"        | "WIDTH"            | false
  gap          | "gap"          | "WIDTH"            | false
  obstacle_gap | "obstacle-gap" | "WIDTH"            | false
  corner       | "corner"       | "X Y"              | true
  obstacle     | "obstacle"     | "X Y WIDTH HEIGHT" | true
  stagger      | "stagger"      | "SHIFT ..."        | false
}

fn Keyword.usage(self) -> Text { "`{@word} {@operands}`" }

// The least that an operand may be, in tenths of a millimeter.
table minimum(keyword: Keyword, operand: Str) -> Int {
  _                               | "X" or "Y" => -max_length
  :joint or :gap or :obstacle_gap | _          => 0
  _                               | _          => 1
}

// One line of the file, with a number in range for each of its keyword's operands. A `stagger` line
// keeps its words instead, since they depend on the tile and the joint, which may come later.
data Entry { line: Int, keyword: Keyword, numbers: List<Int> = [], words: List<Text> = [] }

pub fn read(text: Str) -> Plan {
  refuse_odd_breaks(text)
  entries = read_entries(text)
  tile = required(entries, :tile)
  joint = required(entries, :joint)[0]
  wall_gap = required(entries, :gap)[0]
  room = read_room(entries.filter(entry => entry.keyword == :corner))
  inside = room.inside()
  Plan {
    room,
    obstacles: entries
      .filter(entry => entry.keyword == :obstacle)
      .map(entry => read_obstacle(entry, inside)),
    tile_width: tile[0],
    tile_height: tile[1],
    joint,
    wall_gap,
    obstacle_gap: if find(entries, :obstacle_gap) is some(entry) {
      entry.numbers[0]
    } else {
      wall_gap
    },
    shifts: if find(entries, :stagger) is some(entry) {
      read_shifts(entry, tile[0] + joint)
    } else {
      []
    },
  }
}

// Some editors show these as a new line, so a comment would seem to end at one.
table odd_break(character: Char) -> Str? {
  '\r'       => "a lone carriage return (U+000D)"
  '\u{b}'    => "a vertical tab (U+000B)"
  '\u{c}'    => "a form feed (U+000C)"
  '\u{85}'   => "a next-line character (U+0085)"
  '\u{2028}' => "a line separator (U+2028)"
  '\u{2029}' => "a paragraph separator (U+2029)"
  else       => none
}

fn refuse_odd_breaks(text: Str) {
  var line = 1
  for character in text.replace("\r\n", "\n").chars {
    if character == '\n' { line += 1 }
    name = odd_break(character) else continue
    advice = "end each line with a line feed, or a carriage return and line feed"
    fail Mistake { line, message: "{name} isn't allowed; {advice}" }
  }
}

fn read_entries(text: Str) -> List<Entry> {
  var entries = List<Entry>()
  for index, whole_line in text.trim_prefix("\u{feff}").lines() {
    line = index + 1
    words = whole_line.cut('#').0.words().list()
    if words.is_empty() { continue }

    entry = read_entry(line, words)
    if not entry.keyword.repeats and find(entries, entry.keyword) is some(first) {
      fail Mistake {
        line,
        message: "`{entry.keyword.word}` was already given on line {first.line}",
      }
    }

    entries.push(entry)
  }

  entries
}

fn read_entry(line: Int, words: [Str]) -> Entry {
  keyword = Keyword.all.first_where(keyword => keyword.word == words[0]) else {
    known = Keyword.all.map(keyword => keyword.word).join(", ")
    fail Mistake { line, message: "`{words[0]}` isn't one of {known}" }
  }

  if keyword == :stagger {
    return Entry { line, keyword, words: words[1..].map(word => word) }
  }

  operands = keyword.operands.words().list()
  if words.size != operands.size + 1 {
    fail Mistake { line, message: "expected {keyword.usage()}" }
  }

  var numbers = List<Int>()
  for at, word in words[1..] {
    least = minimum(keyword, operands[at])
    if millimeters.read(word) is some(number) and least <= number <= max_length {
      numbers.push(number)
    } else {
      range = "from {millimeters.text(least)} to {millimeters.text(max_length)}"
      message = "{operands[at]} must be millimeters {range}, with at most one decimal, not `{word}`"
      fail Mistake { line, message }
    }
  }

  Entry { line, keyword, numbers }
}

fn find(entries: [Entry], keyword: Keyword) -> read Entry? {
  entries.first_where(entry => entry.keyword == keyword)
}

fn required(entries: [Entry], keyword: Keyword) -> List<Int> {
  entry = find(entries, keyword)
    else fail Mistake { line: none, message: "there's no line {keyword.usage()}" }
  entry.numbers
}

fn read_shifts(entry: Entry, pitch: Int) -> Shifts {
  Entry { line, words, .. } = entry
  if not (1 <= words.size <= max_shifts) {
    fail Mistake {
      line,
      message: "expected {entry.keyword.usage()}, with 1 to {max_shifts} shifts",
    }
  }

  // Whoever writes 0.5 or 0.33 means that part of the pitch, and not rows that look straight.
  for word in words {
    if word.to_float() is some(length) and 0.0 < length < 1.0 {
      advice = "write a part of the pitch as a fraction, such as `1/2`"
      fail Mistake { line, message: "a shift of `{word}` is under 1 mm; {advice}" }
    }
  }

  words.map(word => read_shift(word, pitch) else {
    length = "millimeters from 0 to {millimeters.text(pitch - 1)}, with at most one decimal"
    fraction = "a fraction A/B with 0 < A < B <= {max_denominator}"
    fail Mistake { line, message: "SHIFT must be {length}, or {fraction}, not `{word}`" }
  })
}

const max_denominator = 100

// A length, or a fraction of the pitch that's rounded down.
fn read_shift(word: Str, pitch: Int) -> Int? {
  (above, some(below)) = word.cut('/') else {
    length = try millimeters.read(word)
    return if 0 <= length < pitch { length } else { none }
  }

  (numerator, denominator) = (try above.parse_digits(10), try below.parse_digits(10))
  if 0 < numerator < denominator <= max_denominator {
    pitch * numerator / denominator
  } else {
    none
  }
}

fn read_room(corners: [Entry]) -> Room {
  points = corners.map(corner => Point { x: corner.numbers[0], y: corner.numbers[1] })
  Room.from_corners(points) catch flaw { fail explain(flaw, corners) }
}

fn explain(flaw: Flaw, corners: [Entry]) -> Mistake {
  (line, message): (Int?, Text) = match flaw {
    :too_few_corners => (none, "a room needs at least four lines {Keyword.corner.usage()}")
    :repeated_corner(at) => (corners[at].line, "the next corner is the same as this one")
    :slanted(at) =>
      (corners[at].line, "the wall from here to the next corner isn't horizontal or vertical")
    :collision(earlier, later) => (
      corners[later].line,
      "the wall from here runs into the wall from line {corners[earlier].line}",
    )
  }

  Mistake { line, message }
}

// An obstacle may reach into a wall. One that misses the room altogether is a typing mistake.
fn read_obstacle(entry: Entry, inside: [Rect]) -> Rect {
  [left, bottom, width, height] = entry.numbers else panic("an obstacle has four operands")
  obstacle = Rect { left, bottom, right: left + width, top: bottom + height }
  if region.within(inside, obstacle).is_empty() {
    fail Mistake { line: entry.line, message: "this obstacle is outside the room" }
  }

  obstacle
}
