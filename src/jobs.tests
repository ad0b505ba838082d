// Random jobs that are small enough for the model.
import random { Rng }
import ./model { Job }
import ./rect { Point, Rect }
import ./shapes { box }

// A room of up to three bays of different depths, with a few posts.
pub fn with_bays(seed: u64) -> Job {
  var rng = random.new(seed)
  var lower = List<Point>(), upper = List<Point>(), x = rng.between(0, 2)
  for _ in 0..rng.between(1, 3) {
    (next_x, bottom, top) = (x + rng.between(2, 5), rng.between(0, 4), rng.between(7, 14))
    lower.extend([Point { x, y: bottom }, Point { x: next_x, y: bottom }])
    upper.extend([Point { x, y: top }, Point { x: next_x, y: top }])
    x = next_x
  }

  var corners = lower + upper.reversed()
  corners.dedup()
  var obstacles = List<Rect>()
  for _ in 0..rng.between(0, 4) {
    (left, bottom) = (rng.between(-1, x), rng.between(-1, 12))
    obstacles.push(box(left, bottom, left + rng.between(1, 4), bottom + rng.between(1, 4)))
  }

  Job {
    corners,
    obstacles,
    tile: (rng.between(1, 8), rng.between(1, 8)),
    joint: rng.between(0, 2),
    wall_gap: rng.between(0, 2),
    obstacle_gap: rng.between(0, 1),
  }
}

// Random posts seldom make a neck that matters, so these come in from opposite corners of the room.
pub fn with_neck(seed: u64) -> Job {
  var rng = random.new(seed)
  (x, y) = (rng.between(4, 6), rng.between(4, 6))
  var obstacles: List<Rect> = [
    box(0, 0, x, y),
    box(x + rng.between(-1, 3), y + rng.between(-1, 3), 13, 13),
  ]
  if rng.chance(0.3) {
    (left, bottom) = (x + rng.between(-1, 1), y + rng.between(-1, 1))
    obstacles.push(box(left, bottom, left + rng.between(1, 3), bottom + rng.between(1, 3)))
  }

  if rng.chance(0.5) {
    obstacles = obstacles.map(post => Rect { ..post, left: 13 - post.right, right: 13 - post.left })
  }

  Job {
    corners: box(0, 0, 13, 13).corners(),
    obstacles,
    tile: (rng.between(6, 9), rng.between(6, 9)),
    joint: rng.between(0, 2),
    wall_gap: 0,
    obstacle_gap: 0,
  }
}

// The best grid seldom has a hole in a tile, so this room is about one tile, with pipes through it.
pub fn with_pipes(seed: u64) -> Job {
  var rng = random.new(seed)
  obstacles = List.filled_by(rng.between(1, 3), _ => {
    (left, bottom) = (rng.between(-3, 2), rng.between(-3, 2))
    box(left, bottom, left + rng.between(1, 2), bottom + rng.between(1, 2))
  })

  Job {
    corners: box(-5, -5, 5, 5).corners(),
    obstacles,
    tile: (rng.between(9, 10), rng.between(9, 10)),
    joint: 0,
    wall_gap: 0,
    obstacle_gap: 0,
  }
}

// Posts that repeat with the tiles, so that many are notched or split alike. A few are out of line.
pub fn with_colonnade(seed: u64) -> Job {
  var rng = random.new(seed)
  tile = (rng.between(2, 5), rng.between(2, 5))
  joint = rng.between(0, 1)
  (width, height) = (rng.between(1, tile.0), rng.between(1, tile.1))
  var obstacles = List<Rect>()
  for row in 0..4 {
    for column in 0..4 {
      left = column * (tile.0 + joint) + Int(rng.chance(0.1))
      bottom = row * (tile.1 + joint) + Int(rng.chance(0.1))
      if rng.chance(0.8) {
        obstacles.push(box(left, bottom, left + width, bottom + height))
      }
    }
  }

  corners = box(0, 0, 4 * (tile.0 + joint), 4 * (tile.1 + joint)).corners()
  Job { corners, obstacles, tile, joint, wall_gap: 0, obstacle_gap: 0 }
}

// A rectangle with parts of its walls pushed in or out, and then parts of the new walls. It may lie
// on any side of 0, 0, start at any corner and go either way around.
pub fn with_alcoves(seed: u64) -> Job {
  var rng = random.new(seed)
  (left, bottom) = (rng.between(-25, 10), rng.between(-25, 10))
  var corners: List<Point> =
    box(left, bottom, left + rng.between(5, 11), bottom + rng.between(5, 11)).corners()
  for _ in 0..rng.between(1, 8) {
    changed = with_wall_pushed(corners, edit rng)
    if model.is_sound_outline(changed) { corners = changed }
  }

  if rng.chance(0.5) { corners.reverse() }
  var job = Job {
    corners,
    obstacles: [],
    tile: (rng.between(1, 8), rng.between(1, 8)),
    joint: rng.between(0, 2),
    wall_gap: rng.between(0, 4) / 2,
    obstacle_gap: rng.between(0, 4) / 2,
  }

  // Each has a cell in the room, as a file's must, and may reach through a wall.
  inside = model.cells_near(corners).filter(((x, y)) => job.use_of(x, y) != :outside)
  for (x, y) in rng.sample(inside, rng.between(0, 3)) {
    job.obstacles.push(box(x - rng.below(3), y - rng.below(3), x + 1 + rng.below(2), y + 1))
  }

  job
}

// Moves a part of one wall sideways. The new walls may run into the others.
pub fn with_wall_pushed(corners: [Point], edit rng: Rng) -> List<Point> {
  first = rng.below(corners.size)
  turned = corners[first..] + corners[..first]
  (from, to) = (turned[0], turned[1])
  (step_x, step_y) = ((to.x - from.x).sign(), (to.y - from.y).sign())
  length = (to.x - from.x).abs() + (to.y - from.y).abs()
  start = rng.below(length)
  end = rng.between(start + 1, length)
  depth = rng.between(1, 5) * if rng.chance(0.6) { 1 } else { -1 }
  detour = [(start, 0), (start, depth), (end, depth), (end, 0)].map(((along, out)) => Point {
    x: from.x + along * step_x + out * step_y,
    y: from.y + along * step_y - out * step_x,
  })

  var changed = turned[..1] + detour + turned[1..]
  changed.dedup()
  changed
}

// A room of any of those kinds, with a pattern of two to six rows.
pub fn staggered(seed: u64) -> Job {
  var rng = random.new(seed)
  job = match rng.below(10) {
    0 => with_pipes(rng.next())
    1..=2 => with_neck(rng.next())
    3..=5 => with_bays(rng.next())
    else => with_alcoves(rng.next())
  }

  Job { ..job, shifts: random_shifts(job, edit rng) }
}

pub fn random_shifts(job: Job, edit rng: Rng) -> List<Int> {
  count = if rng.chance(0.7) { rng.between(1, 2) } else { rng.between(3, 5) }
  List.filled_by(count, _ => rng.below(job.tile.0 + job.joint))
}
