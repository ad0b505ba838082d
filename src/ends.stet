// Tells quickly that staggered columns don't beat a list of cuts.
//
// A stepped wall has thousands of stretches, and millions of positions may tie. But nearly all of
// them lose on their first few cuts, and those are at the ends that are nearest to a joint. So at
// each height, the ends are sorted by the X at which a joint meets them. Walking out from any X
// then gives its cuts from the shortest up, and can stop at the first that decides.
part of search

// From one Coordinate to another.
type Distance = Int where -200_000_000 <= it <= 200_000_000

// How far the search slides the pattern to the right in one go.
type Jump = Int where 1 <= it <= 1_000_000_000

// One end of a stretch, in a row that crosses it. With the pattern at `x`, the piece there is 0
// long. So at any other X, that piece is as long as the distance between the two.
data End { stretch: Size, x: Coordinate }

// A stretch that's shorter than a tile, in a row that crosses it.
data ShortStretch { right_end: End, length: Distance }

// Sliding the pattern to the right makes a piece at a left end longer. Any other piece gets no
// longer, for as far as it lasts.
type Trend = grows | lasts(Jump)

data EndCut { length: Distance, trend: Trend }

// A cut piece is at a stretch's left end or its right end, or else it's all of a short stretch.
// There's a list for each kind, in the order that gives its pieces from the shortest up.
type Ends {
  columns: Axis,
  stretch_count: Size,
  left_ends: List<End>,        // From right to left, through two repeats.
  right_ends: List<End>,       // From left to right, through two repeats.
  shorts: List<ShortStretch>,  // From the shortest up.
}
  claim every end in @left_ends + @right_ends { end.stretch < @stretch_count }
  claim every short in @shorts { short.right_end.stretch < @stretch_count }
  claim are_from_left(@right_ends)

// The X that's being measured, and the first item in each list that hasn't been.
data Walk { x: Coordinate, next_left: Size, next_right: Size, next_short: Size = 0 }

// `origin` is the pattern at its Y, with an X of 0.
fn Ends.of(stretches: [Stretch], origin: Grid) -> Ends {
  claim never panics

  Grid { columns, rows, .. } = origin
  pitch = columns.pitch()
  var left_ends = List<End>(), right_ends = List<End>(), shorts = List<ShortStretch>()
  for stretch, Stretch { from, to, strips } in stretches {
    invariant every end in left_ends + right_ends {
      end.stretch < stretches.size and 0 <= end.x < pitch
    }

    for strip in strips {
      first = rows.first_between(strip.bottom, strip.top) else continue
      for row in first..min(rows.last_before(strip.top) + 1, first + origin.pattern_size()) {
        shift = origin.columns_in(row).offset
        right_end = End { stretch, x: (to - shift).floor_mod(pitch) }
        left_ends.push(End { stretch, x: (from - columns.tile - shift).floor_mod(pitch) })
        right_ends.push(right_end)
        if to - from < columns.tile { shorts.push(ShortStretch { right_end, length: to - from }) }
      }
    }
  }

  left_ends.sort_by_int(end => -end.x)
  right_ends.sort_by_int(end => end.x)
  shorts.sort_by_int(short => short.length)
  Ends {
    columns,
    stretch_count: stretches.size,
    left_ends: left_ends + left_ends.map(end => End { ..end, x: end.x - pitch }),
    right_ends: right_ends + right_ends.map(end => End { ..end, x: end.x + pitch }),
    shorts,
  }
}

// Returns none if the cuts at this X get ahead of the list, or match it and have no more.
// Otherwise, it's how far the pattern has to slide to the right before they might.
//
// That's safe to skip: all the way there, the pieces that were compared still exist, and none has
// grown enough to change the answer. Any other piece could only make the list worse.
//
// `counted` is scratch space. It's cleared first, so what it held makes no difference.
fn Ends.loses_for(self, x: Coordinate, to_beat: Cuts, edit counted: IndexSet) -> Jump? {
  proved require counted.limit() == @stretch_count
  claim never panics
  claim terminates
  claim counted.limit() == @stretch_count

  // It's asked for millions of Xs, and most lose at once. So it can't afford a new list of marks,
  // or any other work for each stretch.
  claim never allocates

  var walk = Walk {
    x,
    next_left: @left_ends.partition_point(end => end.x >= x),
    next_right: @right_ends.partition_point(end => end.x <= x),
  }

  counted.clear()
  var distance: Jump = @columns.pitch()
  for at, wanted in to_beat {
    if at == @stretch_count { return none }

    cut = @next_cut(edit walk, edit counted)
    if cut.length > wanted { return none }

    distance = min(distance, match cut.trend {
      :grows => max(wanted - cut.length, 1)
      :lasts(far) => far
    })

    if cut.length < wanted { break }
  }

  distance
}

// The shortest cut in any stretch that isn't counted yet, which it then counts.
fn Ends.next_cut(self, edit walk: Walk, edit counted: IndexSet) -> EndCut {
  proved require @are_ahead_of(walk) and counted.limit() == @stretch_count
  claim never panics
  claim @are_ahead_of(walk) and counted.limit() == @stretch_count

  while @next_piece(edit walk) is some((stretch, cut)) {
    decreases @remaining_in(walk)

    if counted.add(stretch) { return cut }
  }

  EndCut { length: @columns.tile, trend: :lasts(@columns.pitch()) }
}

// Merges the three lists. It gives the next shortest piece and its stretch, or none if the rest are
// whole tiles.
//
// A stretch that's inside one tile comes up again later for its ends, with lengths that are too
// great. That does no harm, since it has been counted by then.
fn Ends.next_piece(self, edit walk: Walk) -> (Size, EndCut)? {
  proved require @are_ahead_of(walk)
  claim never panics
  claim @are_ahead_of(walk)
  claim if result is some((stretch, _)) {
    stretch < @stretch_count and @remaining_in(walk) < @remaining_in(old walk)
  }

  tile = @columns.tile
  at_left = if @left_ends.get(walk.next_left) is some(end) { walk.x - end.x } else { tile }
  at_right = if @right_ends.get(walk.next_right) is some(end) { end.x - walk.x } else { tile }
  while @shorts.get(walk.next_short) is some(short) and short.length <= min(at_left, at_right) {
    walk.next_short += 1
    if short.as_one_piece(@columns, walk.x) is some(cut) { return (short.right_end.stretch, cut) }
  }

  if at_left < min(at_right, tile) {
    walk.next_left += 1
    (@left_ends[walk.next_left - 1].stretch, EndCut { length: at_left, trend: :grows })
  } else if at_right < tile {
    walk.next_right += 1
    (@right_ends[walk.next_right - 1].stretch, EndCut { length: at_right, trend: :lasts(at_right) })
  } else {
    none
  }
}

// The piece that's all of this stretch, if it's inside one tile when the pattern is at X.
fn ShortStretch.as_one_piece(self, columns: Axis, x: Coordinate) -> EndCut? {
  // How far the stretch's right end is past the start of the last tile before it. Sliding that far
  // takes the tile off the stretch.
  into_tile = (@right_end.x - x - 1).floor_mod(columns.pitch()) + 1
  if @length <= into_tile <= columns.tile {
    EndCut { length: @length, trend: :lasts(into_tile) }
  } else {
    none
  }
}
