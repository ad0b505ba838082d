// Lemmas for the claims in runs.stet.
part of runs

proof fn one_piece_goes_either_way(at: Int, layout: Layout) {
  require 0 <= at < layout.pieces.size
  claim goes([at], :across, layout) and goes([at], :up, layout)
}

proof fn one_more_step(run: [Int], next: Int, direction: Direction, layout: Layout) {
  require goes(run, direction, layout), 0 <= next < layout.pieces.size
  require is_stepped_off(
    layout.pieces[next],
    layout.pieces[run[0]],
    run.size,
    direction,
    layout.grid,
  )
  claim goes(run + [next], direction, layout)
}
