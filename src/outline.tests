import ./shapes { Hole, drawn, points, punched }

test "an outline has only real corners" {
  expect loops(drawn(["#..", "##.", "###"]))
    == [points([(0, 0), (3, 0), (3, 1), (2, 1), (2, 2), (1, 2), (1, 3), (0, 3)])]
  expect loops(drawn(["###", "###"])) == [points([(0, 0), (3, 0), (3, 2), (0, 2)])]
}

test "a hole has an outline of its own" {
  expect loops(drawn(["###", "#.#", "###"]))
    == [points([(0, 0), (3, 0), (3, 3), (0, 3)]), points([(1, 1), (1, 2), (2, 2), (2, 1)])]
}

test "a hole that touches a notch is part of the outside" {
  expect loops(drawn(["##.", "#.#", "###"]))
    == [points([(0, 0), (3, 0), (3, 2), (2, 2), (2, 1), (1, 1), (1, 2), (2, 2), (2, 3), (0, 3)])]
}

test "the pieces' outlines enclose each cell once" (holes: List<Hole>) {
  shape = punched(holes)
  outlines = region.separate(shape).flat_map(piece => loops(piece))
  for x in 0..10 {
    for y in 0..10 {
      expect outlines.sum(corners => shapes.winding(corners, x, y)) == Int(region.has(shape, x, y))
    }
  }
}
