// tile-layout [--short] [FILE]
import cli
import io
import system
import ./layout { Layout, NothingToTile }
import ./plan_file { Mistake }
import ./report

// Positions a tile grid in a room so that the narrowest cut piece is as wide as possible.
//
// FILE, or standard input, has one of these on each line, with lengths in millimeters:
//
//   tile WIDTH HEIGHT
//   joint WIDTH                  the grout between tiles
//   gap WIDTH                    the strip left bare along the walls
//   corner X Y                   one for each corner, in order around the room
//   obstacle X Y WIDTH HEIGHT    any number, each from its lower left corner
//   obstacle-gap WIDTH           optional, and otherwise the same as gap
//   stagger SHIFT ...            optional, with 1 to 5 shifts
//
// With stagger, the rows repeat a pattern whose first row is unshifted. Each SHIFT is how far the
// next row up lies to the right of that first row. It's a length that's less than one tile and one
// joint, or a fraction of them. So `stagger 1/2` is half bond, and `stagger 1/3 2/3` climbs in
// thirds. A length between 0 and 1, such as 0.5, is refused.
//
// With --short, pieces of the same size and shape that repeat along a row, or else up a column,
// share one line of the cut list. It has their count, their rows or columns, and the first one's
// number and place. Step off the others from there, a tile and a joint at a time.
data Options {
  file: cli.FileOrDash?,
  short: Bool,  // fold each run of equal pieces into one line
}

Options is cli.Cli { file as "FILE" }

fn main() -> u8 {
  options = cli.read<Options>("tile-layout") catch e { return cli.report(e) }
  input = io.reader_or_stdin(options.file?.path()).read_all() catch e { return complain(2, "{e}") }

  text = input.utf8() else return complain(1, "the plan isn't UTF-8 text")
  layout = Layout.best_for(plan_file.read(text)) catch e {
    return complain(1, match e {
      Mistake(mistake) => if mistake.line is some(line) {
        "line {line}: {mistake.message}"
      } else {
        mistake.message
      }
      NothingToTile(_) => "the gaps, obstacles and joints leave no floor to tile"
    })
  }

  io.with_stdout(add => add(report.text(layout, is_short: options.short))) catch e {
    return complain(3, "the output is incomplete: {e}")
  }

  0
}

// Prints the message on standard error, with any control characters escaped, and returns the code.
fn complain(exit_code: u8, message: Str) -> u8 {
  io.report(exit_code, "tile-layout: {system.unquoted_line(message)}")
}
