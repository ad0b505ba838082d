import random
import ./jobs
import ./model
import ./shapes { box, drawn, points }

fn room_of(corners: [(Int, Int)]) -> Room { Room.from_corners(points(corners)) }

test "a room with alcoves has the same inside from any corner, in either direction" {
  corners = [(0, 0), (5, 0), (5, 3), (4, 3), (4, 1), (2, 1), (2, 2), (0, 2)]
  first = each(0..8)
  turned = corners[first..] + corners[..first]
  room = room_of(if each(false, true) { turned.reversed() } else { turned })
  expect room.inside() == region.strips(drawn(["....#", "##..#", "#####"]))
  expect room.area == 9
}

test "the last corner may repeat the first, and a corner may lie along a straight wall" {
  expect room_of([(0, 0), (4, 0), (4, 3), (0, 3), (0, 0)]).inside() == [box(0, 0, 4, 3)]
  expect room_of([(-2, -1), (1, -1), (4, -1), (4, 3), (-2, 3)]).inside() == [box(-2, -1, 4, 3)]
}

test "an outline needs four different corners, and square walls" {
  expect room_of([]) fails :too_few_corners
  expect room_of([(0, 0), (4, 0), (4, 3), (0, 0)]) fails :too_few_corners
  expect room_of([(0, 0), (4, 0), (4, 0), (4, 3), (0, 3)]) fails :repeated_corner(1)
  expect room_of([(0, 0), (4, 0), (4, 3), (1, 3)]) fails :slanted(3)
}

test "walls may not cross, touch or double back" {
  expect room_of([(0, 0), (2, 0), (2, 4), (4, 4), (4, 2), (0, 2)]) fails :collision(1, 4)
  expect room_of([(0, 0), (2, 0), (2, 2), (4, 2), (4, 4), (2, 4), (2, 2), (0, 2)]) fails :collision(
    1,
    5,
  )
  expect room_of([(0, 0), (6, 0), (4, 0), (4, 3), (0, 3)]) fails :collision(0, 1)
}

test "an outline is refused just when a walk along it would cross its own path" (seed: u64) {
  var rng = random.new(seed)
  sound = jobs.with_alcoves(seed).corners
  for _ in 0..10 {
    corners = jobs.with_wall_pushed(sound, edit rng)
    if model.is_sound_outline(corners) {
      room = Room.from_corners(corners)
      cells = model.cells_near(corners).filter(((x, y)) => shapes.winding(corners, x, y) != 0)
      expect room.area == cells.size
      expect room.inside() == region.strips(cells.map(((x, y)) => box(x, y, x + 1, y + 1)))
    } else {
      expect Room.from_corners(corners) fails :collision(_, _)
    }
  }
}
