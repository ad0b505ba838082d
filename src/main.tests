// These tests run the real main on a simulated machine.
import random { Rng }
import server/scenarios { CommandResult, run_command, start_command }
import ./jobs
import ./model { Job }
import ./printout

const cloakroom: [u8] = embed "../examples/cloakroom.txt"
const cloakroom_layout: [u8] = embed "../examples/cloakroom.out"

fn with_tool(scene: fn()) {
  scenarios.run(main, autostart: false, files: [("cloakroom", cloakroom.utf8_lossy())], scene)
}

fn square_room(side: Str) -> Text {
  "corner 0 0\ncorner {side} 0\ncorner {side} {side}\ncorner 0 {side}\n"
}

fn refusal(exit_code: Int, message: Str) -> CommandResult {
  CommandResult { exit_code, stderr: "tile-layout: {message}\n" }
}

test "the example, from a file or from standard input" with scenarios {
  with_tool(() => {
    expected = CommandResult { stdout: cloakroom_layout.utf8_lossy() }
    expect run_command("cloakroom") == expected
    expect run_command("", input: cloakroom.utf8_lossy()) == expected
    expect run_command("-", input: cloakroom.utf8_lossy()) == expected
  })
}

test "a room with no cuts has no cut list" with scenarios {
  with_tool(() => {
    expect run_command("", input: "tile 300 300\njoint 1.5\ngap 5\n" + square_room("611.5")).stdout
      == """
        Grid position     a tile's lower left corner at 5,5, repeating every 301.5 x 301.5 mm
        First whole tile  lower left corner at 5,5
        Narrowest piece   none, since no tile is cut
        Tiles             4 whole

        Area             m²         mm²
        Whole tiles    0.36  360,000.00
        Cut pieces     0.00        0.00
        Grout          0.00    1,802.25
        Movement gaps  0.01   12,130.00
        Obstacles      0.00        0.00
        Room           0.37  373,932.25

        """
  })
}

test "a pipe in the middle of a tile makes a hole" with scenarios {
  with_tool(() => {
    plan = "tile 300 300\njoint 0\ngap 0\nobstacle 140 140 20 20\n" + square_room("300")
    lines = run_command("", input: plan).stdout.lines().map(line => line.words().list().join(" "))
    expect lines[2] == "Narrowest piece 140 mm (piece 1)"
    expect lines.last()
      == "1 1 1 0,0 300 x 300 140 outline 0,0 300,0 300,300 0,300; hole 140,140 140,160 160,160 160,140"
    expect lines[1] == "First whole tile none, since every tile is cut"
  })
}

test "a random room that's read from a file is printed as the model lays it" (seed: u64)
    with scenarios {
  set_time_limit(120s)
  var rng = random.new(seed)
  job = if rng.chance(0.2) { jobs.with_pipes(rng.next()) } else { jobs.with_alcoves(rng.next()) }
  check_command(job, edit rng)
}

test "so is a random staggered room" (seed: u64) with scenarios {
  set_time_limit(120s)
  var rng = random.new(seed)
  job = jobs.with_alcoves(rng.next())
  check_command(Job { ..job, shifts: jobs.random_shifts(job, edit rng) }, edit rng)
}

fn check_command(job: Job, edit rng: Rng) {
  file = printout.file_for(job, edit rng)
  floor_cells = job.cells(:tileable)
  start = job.best_start(floor_cells, job.narrowest_by_start(floor_cells))
  with_tool(() => {
    scenarios.write_file("plan", file)
    run = run_command("plan")
    short = run_command("--short plan")
    expect (short.exit_code, short.stderr) == (run.exit_code, run.stderr)
    if job.pieces(floor_cells, start).is_empty() {
      expect run == refusal(1, "the gaps, obstacles and joints leave no floor to tile")
    } else {
      expect (run.exit_code, run.stderr) == (0, "")
      printout.check(run.stdout, job, start)
      printout.check_short(short.stdout, run.stdout, job, start)
    }
  })
}

test "a mistake in the plan exits with 1, and prints no layout" with scenarios {
  with_tool(() => {
    expect run_command("", input: "\ntile 300")
      == refusal(1, "line 2: expected `tile WIDTH HEIGHT`")
    expect run_command("", input: "") == refusal(1, "there's no line `tile WIDTH HEIGHT`")
    expect run_command("", input: "tile 9 9\njoint 0\ngap 5\n" + square_room("10"))
      == refusal(1, "the gaps, obstacles and joints leave no floor to tile")
    scenarios.write_file("binary", [u8(255), 254])
    expect run_command("binary") == refusal(1, "the plan isn't UTF-8 text")
  })
}

test "a mistake is reported in the same way with --short" with scenarios {
  plan = "tile 300 300\njoint three\ngap 8\n"
    + "corner 0 0\ncorner 6000 0\ncorner 6000 5000\ncorner 0 5000\n"
  with_tool(() => {
    run = run_command("--short", input: plan)
    expect run == run_command("", input: plan)
    expect (run.exit_code, run.stdout) == (1, "") and run.stderr.contains("line 2:")
    expect run_command("--short x") == run_command("x")
  })
}

test "a shift of a whole pitch is refused with its line" with scenarios {
  settings = "tile 600 300\njoint 3\ngap 8\n"
  room = "corner 0 0\ncorner 1850 0\ncorner 1850 1100\ncorner 0 1100\n"
  rule = "SHIFT must be millimeters from 0 to 602.9, with at most one decimal, or a fraction A/B "
    + "with 0 < A < B <= 100"
  with_tool(() => {
    expect run_command("", input: "stagger 200 603\n{settings}{room}")
      == refusal(1, "line 1: {rule}, not `603`")
    expect run_command("", input: "{settings}stagger 1/3 2/3 3/3\n{room}")
      == refusal(1, "line 4: {rule}, not `3/3`")
  })
}

test "half bond that's written as 0.5 is refused, and not laid as nearly straight rows"
    with scenarios {
  settings = "tile 300 300\njoint 3\ngap 8\n"
  advice = "is under 1 mm; write a part of the pitch as a fraction, such as `1/2`"
  with_tool(() => {
    expect run_command("", input: "{settings}stagger 0.5\n" + square_room("2000"))
      == refusal(1, "line 4: a shift of `0.5` {advice}")
    expect run_command("", input: "stagger 1/3 .9\n{settings}" + square_room("2000"))
      == refusal(1, "line 1: a shift of `.9` {advice}")
  })
}

test "the advice to write a fraction comes ahead of an earlier shift that's too long"
    with scenarios {
  plan = "tile 300 300\njoint 3\ngap 8\nstagger 700 0.25\n" + square_room("2000")
  advice = "is under 1 mm; write a part of the pitch as a fraction, such as `1/2`"
  with_tool(() => {
    expect run_command("", input: plan) == refusal(1, "line 4: a shift of `0.25` {advice}")
  })
}

test "an obstacle that only touches the outside of a wall is refused" with scenarios {
  plan = "tile 300 300\njoint 3\ngap 8\n" + square_room("2000") + "obstacle 2000 500 100 100\n"
  with_tool(() => {
    expect run_command("", input: plan) == refusal(1, "line 8: this obstacle is outside the room")
  })
}

test "a post that follows a comment and an odd line break isn't tiled over" with scenarios {
  (settings, post) = ("tile 300 300\njoint 3\ngap 8\n", "obstacle 900 900 100 100\n")
  rule = "isn't allowed; end each line with a line feed, or a carriage return and line feed"
  with_tool(() => {
    expect run_command("", input: settings + square_room("2000") + "# post\r{post}")
      == refusal(1, "line 8: a lone carriage return (U+000D) {rule}")
    plan = "{settings}# post\u{2028}{post}" + square_room("2000")
    expect run_command("", input: plan.replace("\n", "\r\n"))
      == refusal(1, "line 4: a line separator (U+2028) {rule}")
  })
}

test "a file that can't be read, or a wrong option, exits with 2" with scenarios {
  with_tool(() => {
    expect run_command("x") == refusal(2, "\"x\": no such file or folder")
    expect run_command("missing.txt") == refusal(2, "\"missing.txt\": no such file or folder")
    expect run_command("--wrong").exit_code == 2
  })
}

test "a reader that goes away ends the tool with 141" with scenarios {
  with_tool(() => {
    process = start_command("cloakroom")
    process.close_output()
    expect process.wait_for_exit(1m) == 141
  })
}

// The layout panics if its widths or its areas disagree, so this checks those too.
test "a damaged plan is refused or laid out" (position: u16, new_byte: u8?) {
  set_time_limit(120s)
  settings = each("", "stagger 1/3 2.5\n") + "tile 4 3\njoint .2\ngap .3\nobstacle 4 5 1 2\n"
  var input = copy (settings + square_room("12")).bytes
  index = Int(position) % input.size
  if new_byte is some(byte) { input[index] = byte } else { input.truncate(index) }
  layout = Layout.best_for(plan_file.read(input.utf8_lossy())) catch _ { return }
  expect report.text(layout).starts_with("Grid position")
}
