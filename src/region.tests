import ./shapes { Hole, box, drawn, punched }

test "a hole in the middle leaves a frame" {
  frame = without([box(0, 0, 10, 10)], box(2, 3, 6, 8))
  expect area(frame) == 80
  expect bounds(frame) == box(0, 0, 10, 10)
  expect within(frame, box(2, 3, 6, 8)) == []
  expect within(frame, box(4, 4, 20, 5)) == [box(6, 4, 10, 5)]
}

test "strips run from edge to edge, and are as tall as they can be" {
  shape = drawn(["##.#", "##.#", "####", "####"])
  expect strips(shape) == [box(0, 0, 4, 2), box(0, 2, 2, 4), box(3, 2, 4, 4)]
  expect strips(drawn(["#", ".", "#"])) == [box(0, 0, 1, 1), box(0, 2, 1, 3)]
  expect strips([]) == []
}

test "strips hold each cell once, whatever order the holes were made in" (holes: List<Hole>) {
  found = strips(punched(holes))
  expect found == strips(punched(holes.reversed()))
  for x in 0..10 {
    for y in 0..10 {
      is_left = not holes.any(hole => hole.rect().has(x, y))
      expect found.count(strip => strip.has(x, y)) == Int(is_left)
    }
  }
}

test "parts that only touch at a corner are separate pieces" {
  pieces = separate(drawn(["#.#..", "###..", "...##"]))
  expect pieces.map(piece => bounds(piece)) == [box(3, 0, 5, 1), box(0, 1, 3, 3)]
}

test "a copy has the same cells, however they're divided into rectangles" {
  corner = drawn(["#.", "##"])
  expect is_copy([box(5, 3, 6, 5), box(6, 3, 7, 4)], corner, 5, 3)
  expect not is_copy(corner, corner, 1, 0) and not is_copy(corner, corner, 0, 1)
  expect not is_copy(drawn([each(".#", "##", ".."), "##"]), corner, 0, 0)
}
