import ./shapes { box }

const settings = "tile 300 150\njoint 1.5\ngap 8\n"
const outline = "corner 0 0\ncorner 900 0\ncorner 900 600\ncorner 0 600\n"

// The mistake in a file, as "LINE: message".
fn mistake_in(text: Str) -> Text {
  _ = read(text) catch e { return "{e.line else 0}: {e.message}" }
  "none"
}

test "a file may have comments, blank lines, a byte-order mark and CR LF" {
  text = "\u{feff}# Hall\n\n" + outline + "  obstacle -10 20\t30 40.5 # a pipe\n" + settings
  plan = read(text.replace("\n", "\r\n"))
  expect (plan.tile_width, plan.tile_height, plan.joint, plan.wall_gap) == (3000, 1500, 15, 80)
  expect plan.room.inside() == [box(0, 0, 9000, 6000)]
  expect plan.obstacles == [box(-100, 200, 200, 605)]
}

// Besides the line feed, these are the characters that Unicode says must start a new line.
const shown_as_new_lines = ["000B", "000C", "000D", "0085", "2028", "2029"]

test "whatever character comes after a comment, no line that an editor shows is lost" {
  for code in 0..0x3000 {
    character = Char.of(u32(code)) else panic("the surrogates come later")
    text = settings + outline + "# post{character}obstacle 400 300 100 100\n"
    name = code.hex(4).upper_ascii()
    if shown_as_new_lines.has(name) {
      expect mistake_in(text).starts_with("8: ") and mistake_in(text).contains("U+{name}")
    } else {
      expect read(text).obstacles.size == Int(character == '\n')
    }
  }
}

test "an odd line break is refused with its line, wherever it is" (position: u8) {
  name = each(shown_as_new_lines)
  character = Char.of(u32(name.parse_digits(16) else 0)) else panic("it's a character")
  text = (settings + "\n# Hall\n" + outline + "# end").replace("\n", each("\n", "\r\n"))
  at = Int(position) % (text.size + 1)
  (before, after) = (text[..at], text[at..])
  mistake = mistake_in("{before}{character}{after}")
  if character == '\r' and after.starts_with("\n") and not before.ends_with("\r") {
    expect mistake == "none"
  } else {
    // One that's put inside a CR LF leaves that carriage return alone, and it comes first.
    first = if before.ends_with("\r") { "000D" } else { name }
    expect mistake.starts_with("{before.count("\n") + 1}: ") and mistake.contains("U+{first}")
  }
}

test "obstacles get the walls' gap, unless they're given their own" {
  expect read(settings + outline).obstacle_gap == 80
  expect read(settings + outline + "obstacle-gap 0").obstacle_gap == 0
}

test "each setting is given once" {
  expect mistake_in("") == "0: there's no line `tile WIDTH HEIGHT`"
  expect mistake_in("tile 1 1\ngap 0") == "0: there's no line `joint WIDTH`"
  expect mistake_in("tile 1 1\njoint 0") == "0: there's no line `gap WIDTH`"
  expect mistake_in(settings + "joint 2") == "4: `joint` was already given on line 2"
}

test "a line needs a keyword and its operands" {
  expect mistake_in("post 1 2")
    == "1: `post` isn't one of tile, joint, gap, obstacle-gap, corner, obstacle, stagger"
  expect mistake_in(each("tile 300", "tile 300 x 300")) == "1: expected `tile WIDTH HEIGHT`"
}

test "a number must be exact and in range" {
  word = each("0", "-1", "0.25", "1,200", "1000000.1", "99999999999999999999", "nan")
  expect mistake_in("tile 300 {word}")
    == "1: HEIGHT must be millimeters from 0.1 to 1000000, with at most one decimal, not `{word}`"
  expect mistake_in("gap -0.1").starts_with("1: WIDTH must be millimeters from 0 to")
  expect mistake_in("obstacle 0 0 0 5").starts_with("1: WIDTH must be millimeters from 0.1 to")
  expect mistake_in("corner -1000001 0").starts_with("1: X must be millimeters from -1000000 to")
}

test "a post at 1.200, or at a mistyped 1230, isn't put a few millimeters from the wall" {
  word = each("1.200", "12e0")
  expect mistake_in(settings + outline + "obstacle {word} 100 50 50")
    == "8: X must be millimeters from -1000000 to 1000000, with at most one decimal, not `{word}`"
}

test "a flaw in the outline is reported at its corner" {
  expect mistake_in(settings) == "0: a room needs at least four lines `corner X Y`"
  expect mistake_in(settings + outline + "corner 0 600")
    == "7: the next corner is the same as this one"
  expect mistake_in(settings + outline.replace("900 600", "901 600"))
    == "5: the wall from here to the next corner isn't horizontal or vertical"
  expect mistake_in(settings + outline + "corner 0 -50")
    == "7: the wall from here runs into the wall from line 4"
}

test "an obstacle must be at least partly in the room" {
  expect mistake_in(settings + outline + "obstacle 899.9 0 50 50") == "none"
  expect mistake_in(settings + outline + "obstacle 900 0 50 50")
    == "8: this obstacle is outside the room"
}

test "the largest numbers that a file may have make a plan" {
  room = outline.replace(" 0", " -1000000").replace("900", "1000000").replace("600", "1000000")
  posts = "obstacle 999999.9 999999.9 1000000 1000000\nobstacle -1000000 -1000000 0.1 0.1\n"
  expect read(settings + room + posts).obstacles == [
    box(9_999_999, 9_999_999, 19_999_999, 19_999_999),
    box(-10_000_000, -10_000_000, -9_999_999, -9_999_999),
  ]
}

test "an outline that goes around so often that its area would overflow is refused" {
  lap = outline.replace(" 0", " -1000000").replace("900", "1000000").replace("600", "1000000")
  expect mistake_in(settings + lap.repeat(24_000))
    == "7: the wall from here runs into the wall from line 4"
}

// The pitch is 301.5 mm.
fn shifts_in(line: Str) -> List<Int> {
  read("{line}\n" + settings + outline).shifts.map(shift => shift)
}

test "a shift is a length, or a fraction of the pitch that's rounded down" {
  expect shifts_in("# stagger 1/2") == []
  expect shifts_in("stagger 0 301.4 1.50 1 0") == [0, 3014, 15, 10, 0]
  expect shifts_in("stagger 1/2 2/4 01/03 99/100 6/7") == [1507, 1507, 1005, 2984, 2584]
  expect read("tile 0.1 5\njoint 0\ngap 0\nstagger 1/2\n" + outline).shifts == [0]
}

test "any other shift is a mistake" {
  word = each(
    "301.5",
    "-0.1",
    "1.25",
    "1.200",
    "1e2",
    "half",
    "50%",
    "99999999999999999999",
    "0/2",
    "2/2",
    "3/2",
    "1/0",
    "1/101",
    "-1/2",
    "+1/2",
    "1/+2",
    "1.0/2",
    "1/2.0",
    "1/",
    "/2",
    "/",
    "1/2/3",
    "1//2",
    "1/2,",
    "1/18446744073709551618",
    "½",
  )
  expect mistake_in(settings + "stagger 1/3 {word}\n" + outline)
    == "4: SHIFT must be millimeters from 0 to 301.4, with at most one decimal, or a fraction A/B "
      + "with 0 < A < B <= 100, not `{word}`"
}

type Hundredths = Int where 0 <= it <= 120

test "no part of the pitch that's written as a decimal is taken for millimeters" (
  hundredths: Hundredths,
) {
  (whole, places) = (hundredths / 100, (hundredths % 100).zero_pad(2).trim_suffix("0"))
  word = each("{whole}", "0{whole}", "{whole}".trim_prefix("0")) + ".{places}"
  line = each("stagger {word}", "stagger 1/3 {word} 20")
  mistake = mistake_in(settings + "{line}\n" + outline)
  if 0 < hundredths < 100 {
    expect mistake.starts_with("4: ") and mistake.contains("as a fraction, such as `1/2`")
  } else if hundredths % 10 == 0 {
    expect shifts_in(line).has(hundredths / 10)
  }
}

test "a fraction is a good shift, however small it comes out" {
  (tile, numerator) = (each(1..=30), each(1, 7, 99))
  plan = read("tile {tile} 5\njoint 0\ngap 0\nstagger {numerator}/100\n" + outline)
  expect plan.shifts == [tile * numerator / 10]
}

test "a plan has one `stagger` line at most, with one to five shifts" {
  expect mistake_in(settings + outline + each("stagger", "stagger # 1/2", "stagger 1 2 3 4 5 6"))
    == "8: expected `stagger SHIFT ...`, with 1 to 5 shifts"
  expect mistake_in("stagger 1/2\n" + settings + outline + "stagger 1/2")
    == "9: `stagger` was already given on line 1"
}

test "a line's own mistakes come first, then what's missing, the room, the obstacles and shifts" {
  (shifts, post) = (each("stagger\n", "stagger 0.5\n", "stagger x\n"), "obstacle 900 0 50 50\n")
  expect mistake_in(shifts + "gap 1\ngap x").starts_with("3: WIDTH must be")
  expect mistake_in(shifts + "stagger y") == "2: `stagger` was already given on line 1"
  expect mistake_in(shifts + post) == "0: there's no line `tile WIDTH HEIGHT`"
  expect mistake_in(shifts + post + settings).starts_with("0: a room needs")
  expect mistake_in(shifts + post + settings + outline) == "2: this obstacle is outside the room"
  expect mistake_in("stagger 0.5 x 1 2 3 4\n" + settings + outline).starts_with("1: expected")
}

test "a shift may be nearly as long as the largest pitch" {
  plan = read("tile 1000000 1\njoint 1000000\ngap 0\nstagger 1999999.9 99/100\n" + outline)
  expect plan.shifts == [19_999_999, 19_800_000]
}
