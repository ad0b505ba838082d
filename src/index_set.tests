test "an index is new just once after each clear, even when the rounds start over" {
  var set = IndexSet.below(2)
  expect set.add(0) and not set.add(0)
  for _ in 0..each(1, last_round - 1, last_round, last_round + 1) { set.clear() }
  expect set.add(0) and set.add(1)
  expect not set.add(0) and not set.add(1)
}
