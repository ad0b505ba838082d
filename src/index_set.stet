// A set of indexes that's quick to clear, however many it has room for.

const last_round = 65_535

// Each index is marked with the round in which it was last added, and only this round's marks
// count. So clearing the set just starts the next round.
pub type IndexSet { round: u16, added_in: List<u16> }
  claim every round in @added_in { round <= @round }

// An empty set, with room for the indexes below `limit`.
pub fn IndexSet.below(limit: Size) -> IndexSet {
  claim result.limit() == limit and result.is_empty()

  IndexSet { round: 1, added_in: List.filled(limit, 0) }
}

pub spec fn IndexSet.limit(self) -> Int { @added_in.size }

pub spec fn IndexSet.has(self, index: Int) -> Bool {
  0 <= index < @limit() and @added_in[index] == @round
}

pub spec fn IndexSet.is_empty(self) -> Bool {
  every index in 0..@limit() { not @has(index) }
}

// It only wipes the marks when the rounds have run out.
pub fn IndexSet.clear(edit self) {
  claim @limit() == old @limit() and @is_empty()
  claim if old @round < last_round { @added_in == old @added_in }

  if @round == last_round {
    @added_in.fill(0)
    @round = 0
  }

  @round += 1
}

// Returns true if the index is new.
pub fn IndexSet.add(edit self, index: Size) -> Bool {
  proved require index < @limit()
  claim @limit() == old @limit() and result == not (old self).has(index)
  claim every other: Int { @has(other) == (other == index or (old self).has(other)) }

  replace(edit @added_in[index], @round) != @round
}
