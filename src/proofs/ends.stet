// Terms for the claims in ends.stet.
part of search

spec fn are_from_left(ends: [End]) -> Bool {
  every j in 0..ends.size {
    every i in 0..j { ends[i].x <= ends[j].x }
  }
}

// The right ends that are still to come are all ahead of it.
spec fn Ends.are_ahead_of(self, walk: Walk) -> Bool {
  every at in walk.right..@rights.size { @rights[at].x > walk.x }
}

// How many ends it has still to come to.
spec fn Ends.left_for(self, walk: Walk) -> Int {
  max(@lefts.size - walk.left, 0)
    + max(@rights.size - walk.right, 0)
    + max(@shorts.size - walk.short, 0)
}
