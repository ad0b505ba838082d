// Terms for the claims in ends.stet.
part of search

spec fn are_from_left(ends: [End]) -> Bool {
  every j in 0..ends.size {
    every i in 0..j { ends[i].x <= ends[j].x }
  }
}

// The right ends that are still to come are all ahead of it.
spec fn Ends.are_ahead_of(self, walk: Walk) -> Bool {
  every at in walk.next_right..@right_ends.size { @right_ends[at].x > walk.x }
}

// How many items of the three lists the walk has still to come to.
spec fn Ends.remaining_in(self, walk: Walk) -> Int {
  max(@left_ends.size - walk.next_left, 0)
    + max(@right_ends.size - walk.next_right, 0)
    + max(@shorts.size - walk.next_short, 0)
}
