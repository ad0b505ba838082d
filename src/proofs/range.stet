// Terms and lemmas about a range that repeats.
part of range

// The range holds this number, or one that's a whole number of repeats from it.
pub spec fn Range.recurs_at(self, at: Int, repeat: Int) -> Bool {
  repeat > 0 and (at - @from).floor_mod(repeat) < @to - @from
}

pub proof fn recurs_if_held(range: Range, at: Int, repeat: Int, times: Int) {
  require repeat > 0, range.holds(at + times * repeat)
  claim range.recurs_at(at, repeat)
}

// How many repeats from this number the range holds one.
pub spec fn Range.repeats_from(self, at: Int, repeat: Int) -> Int {
  opaque

  require @recurs_at(at, repeat)
  claim @holds(at + result * repeat)

  -(at - @from).floor_div(repeat)
}
