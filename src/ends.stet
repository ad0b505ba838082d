// Tells quickly that staggered columns don't beat a list of cuts.
//
// A stepped wall has thousands of stretches, and millions of positions may tie. But nearly all of
// them lose on their first few cuts, and those are at the ends that are nearest to a joint. So at
// each height, the ends are sorted by the X at which a joint meets them.
part of search

// From one Coordinate to another.
type Distance = Int where -200_000_000 <= it <= 200_000_000

// How far the search slides the pattern to the right in one go.
type Jump = Int where 1 <= it <= 1_000_000_000

// One end of a stretch, in a row that crosses it. With the pattern at X, the piece there is 0 long.
data End { stretch: Size, length: Distance, x: Coordinate }

// Sliding the pattern to the right makes a piece at a left end longer. Any other piece gets no
// longer, for as far as it lasts.
type Trend = grows | lasts(Jump)

data EndCut { length: Distance, trend: Trend }

type Ends {
  columns: Axis,
  lefts: List<End>,   // From right to left, through two repeats.
  rights: List<End>,  // From left to right, through two repeats.
  shorts: List<End>,  // The right ends of the stretches that fit in one tile, from the shortest up.

  // For each stretch, the X at which it last gave its shortest cut.
  counted_at: List<Int>,
}
  claim every end in @lefts + @rights + @shorts { end.stretch < @counted_at.size }
  claim are_from_left(@rights)

// The X that's being measured, and the first end in each list that hasn't been.
data Walk { x: Coordinate, left: Size, right: Size, short: Size }

// `origin` has the height, and an X of 0.
fn Ends.of(stretches: [Stretch], origin: Grid) -> Ends {
  claim never panics

  Grid { columns, rows, .. } = origin
  var lefts = List<End>(), rights = List<End>()
  for stretch, Stretch { from, to, strips } in stretches {
    invariant every end in lefts + rights {
      end.stretch < stretches.size and 0 <= end.x < columns.pitch()
    }

    for strip in strips {
      first = rows.first_between(strip.bottom, strip.top) else continue
      for row in first..min(rows.last_before(strip.top) + 1, first + origin.pattern_size()) {
        (length, shift) = (to - from, origin.columns_in(row).offset)
        lefts.push(End {
          stretch,
          length,
          x: (from - columns.tile - shift).floor_mod(columns.pitch()),
        })

        rights.push(End { stretch, length, x: (to - shift).floor_mod(columns.pitch()) })
      }
    }
  }

  var shorts = rights.filter(end => end.length < columns.tile)
  shorts.sort_by_int(end => end.length)
  lefts.sort_by_int(end => -end.x)
  rights.sort_by_int(end => end.x)
  Ends {
    columns,
    lefts: lefts + lefts.map(end => End { ..end, x: end.x - columns.pitch() }),
    rights: rights + rights.map(end => End { ..end, x: end.x + columns.pitch() }),
    shorts,
    counted_at: List.filled(stretches.size, -1),
  }
}

// Returns none if the cuts at this X get ahead of the list, or match it and run out first.
// Otherwise, it's how far the pattern has to slide to the right before they might. Ask only once
// for each X.
fn Ends.loses_for(edit self, x: Coordinate, to_beat: [Length]) -> Jump? {
  claim never panics
  claim terminates

  var walk = Walk {
    x,
    left: @lefts.partition_point(end => end.x >= x),
    right: @rights.partition_point(end => end.x <= x),
    short: 0,
  }

  var distance: Jump = @columns.pitch()
  for at, wanted in to_beat {
    if at == @counted_at.size { return none }

    cut = @next_cut(edit walk)
    if cut.length > wanted { return none }

    distance = min(distance, match cut.trend {
      :grows => max(wanted - cut.length, 1)
      :lasts(far) => far
    })

    if cut.length < wanted { break }
  }

  distance
}

// The shortest cut in any stretch that hasn't given one yet.
fn Ends.next_cut(edit self, edit walk: Walk) -> EndCut {
  proved require @are_ahead_of(walk)
  claim never panics
  claim @are_ahead_of(walk)

  while @next_piece(edit walk) is some((stretch, cut)) {
    decreases @left_for(walk)

    if replace(edit @counted_at[stretch], walk.x) != walk.x { return cut }
  }

  EndCut { length: @columns.tile, trend: :lasts(@columns.pitch()) }
}

// The next shortest piece, and its stretch, or none if the rest are whole. A stretch that lies in
// one tile comes up again later, with the distance from an end to a joint that it doesn't reach.
fn Ends.next_piece(self, edit walk: Walk) -> (Size, EndCut)? {
  proved require @are_ahead_of(walk)
  claim never panics
  claim @are_ahead_of(walk)
  claim if result is some((stretch, _)) {
    stretch < @counted_at.size and @left_for(walk) < @left_for(old walk)
  }

  tile = @columns.tile
  at_left = if @lefts.get(walk.left) is some(end) { walk.x - end.x } else { tile }
  at_right = if @rights.get(walk.right) is some(end) { end.x - walk.x } else { tile }
  while @shorts.get(walk.short) is some(end) and end.length <= min(at_left, at_right) {
    walk.short += 1
    reach = (end.x - walk.x - 1).floor_mod(@columns.pitch()) + 1
    if end.length <= reach <= tile {
      return (end.stretch, EndCut { length: end.length, trend: :lasts(reach) })
    }
  }

  if at_left < min(at_right, tile) {
    walk.left += 1
    (@lefts[walk.left - 1].stretch, EndCut { length: at_left, trend: :grows })
  } else if at_right < tile {
    walk.right += 1
    (@rights[walk.right - 1].stretch, EndCut { length: at_right, trend: :lasts(at_right) })
  } else {
    none
  }
}
