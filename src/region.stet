// A region is any shape with square corners, kept as a list of rectangles that don't overlap.
import ./rect { Rect }

// How many of the rectangles hold the cell at x, y. In a region, that's 0 or 1.
pub spec fn layers(rects: [Rect], x: Int, y: Int) -> Int {
  rects.count(rect => rect.left <= x < rect.right and rect.bottom <= y < rect.top)
}

pub spec fn all_layers(regions: [List<Rect>], x: Int, y: Int) -> Int {
  regions.sum(region => layers(region, x, y))
}

pub fn area(region: [Rect]) -> Int { region.sum(rect => rect.area()) }

pub fn has(region: [Rect], x: Int, y: Int) -> Bool { region.any(rect => rect.has(x, y)) }

// The smallest rectangle around a region.
pub fn bounds(region: [Rect]) -> Rect {
  require not region.is_empty()

  var box = region[0]
  for rect in region {
    box = Rect {
      left: min(box.left, rect.left),
      bottom: min(box.bottom, rect.bottom),
      right: max(box.right, rect.right),
      top: max(box.top, rect.top),
    }
  }

  box
}

// The part of a region that's inside the window.
pub fn within(region: [Rect], window: Rect) -> List<Rect> {
  claim every x: Int, y: Int {
    layers(result, x, y) == if window.has(x, y) { layers(region, x, y) } else { 0 }
  }

  var kept = List<Rect>()
  for rect in region {
    if rect.overlaps(window) { kept.push(rect.intersection(window)) }
  }

  kept
}

// The part of a region that's outside the hole.
pub fn without(region: [Rect], hole: Rect) -> List<Rect> {
  claim every x: Int, y: Int {
    layers(result, x, y) == if hole.has(x, y) { 0 } else { layers(region, x, y) }
  }

  var kept = List<Rect>()
  for at, rect in region {
    invariant every x: Int, y: Int {
      layers(kept, x, y) == if hole.has(x, y) { 0 } else { layers(region[..at], x, y) }
    }

    if rect.overlaps(hole) { kept.append(around(rect, hole)) } else { kept.push(rect) }
  }

  kept
}

// What's left of a rectangle below a hole, above it, and to each side of it.
fn around(rect: Rect, hole: Rect) -> List<Rect> {
  require rect.overlaps(hole)
  claim every x: Int, y: Int {
    layers(result, x, y) == Int(rect.has(x, y) and not hole.has(x, y))
  }

  cut = rect.intersection(hole)
  var sides = List<Rect>()
  if rect.bottom < cut.bottom { sides.push(Rect { ..rect, top: cut.bottom }) }
  if cut.top < rect.top { sides.push(Rect { ..rect, bottom: cut.top }) }
  if rect.left < cut.left { sides.push(Rect { ..cut, left: rect.left, right: cut.left }) }
  if cut.right < rect.right {
    sides.push(Rect { ..cut, left: cut.right, right: rect.right })
  }

  sides
}

// Whether the region holds every cell of the target.
pub fn covers(region: [Rect], target: Rect) -> Bool {
  claim if result {
    every x: Int, y: Int { Int(target.has(x, y)) <= layers(region, x, y) }
  }

  var bare: List<Rect> = [target]
  for at, rect in region {
    invariant every x: Int, y: Int {
      Int(target.has(x, y)) <= layers(bare, x, y) + layers(region[..at], x, y)
    }

    bare = without(bare, rect)
  }

  bare.is_empty()
}

fn transposed(region: [Rect]) -> List<Rect> { region.map(rect => rect.transposed()) }

// Each pair of neighboring heights at which one of the rectangles starts or ends, from the bottom
// up. Nothing changes between the two heights of a pair.
pub fn bands(rects: [Rect]) -> List<(Int, Int)> {
  var heights = rects.map(rect => rect.bottom) + rects.map(rect => rect.top)
  heights.sort()
  heights.dedup()
  var pairs = List<(Int, Int)>()
  for at in 1..heights.size { pairs.push((heights[at - 1], heights[at])) }
  pairs
}

// The same region, as strips that each reach from one of its edges to the next on the right, and
// are as tall as they can be. They only depend on its shape, and are ordered by bottom, then left.
pub fn strips(region: [Rect]) -> List<Rect> {
  from_left = region.sorted_by(rect => rect.left)
  var found = List<Rect>()
  var latest = Map<(Int, Int), Int>()  // The index of the highest strip with each left and right.
  for (bottom, top) in bands(region) {
    for (left, right) in runs_at(from_left, bottom) {
      if latest.get((left, right)) is some(at) and found[at].top == bottom {
        found[at].top = top
      } else {
        latest[(left, right)] = found.size
        found.push(Rect { left, bottom, right, top })
      }
    }
  }

  found
}

// The same, with strips that each reach from one edge to the next above it.
pub fn upright_strips(region: [Rect]) -> List<Rect> { transposed(strips(transposed(region))) }

// The left and right end of each unbroken run of cells at height y.
fn runs_at(from_left: [Rect], y: Int) -> List<(Int, Int)> {
  var runs = List<(Int, Int)>()
  for rect in from_left {
    if not (rect.bottom <= y < rect.top) { continue }
    if runs.last() is some((left, right)) and right == rect.left {
      runs[runs.size - 1] = (left, rect.right)
    } else {
      runs.push((rect.left, rect.right))
    }
  }

  runs
}

// Whether two rectangles share a length of edge. Touching at a corner isn't enough.
fn are_joined(a: Rect, b: Rect) -> Bool {
  common = a.intersection(b)
  common.width() >= 0 and common.height() >= 0 and common.width() + common.height() > 0
}

// The connected parts of a region, ordered by their lowest edge, and then from the left.
pub fn separate(region: [Rect]) -> List<List<Rect>> {
  claim every x: Int, y: Int { all_layers(result, x, y) == layers(region, x, y) }

  var groups = List<List<Rect>>()
  for done, rect in region {
    invariant every x: Int, y: Int { all_layers(groups, x, y) == layers(region[..done], x, y) }

    var joined: List<Rect> = [rect], others = List<List<Rect>>()
    for at, group in groups {
      invariant every x: Int, y: Int {
        layers(joined, x, y) + all_layers(others, x, y)
          == Int(rect.has(x, y)) + all_layers(groups[..at], x, y)
      }

      if group.any(member => are_joined(member, rect)) {
        joined.append(group)
      } else {
        others.push(group)
      }
    }

    others.push(joined)
    groups = others
  }

  groups.sort_by(
    group => group.map(rect => (rect.bottom, rect.left)).min() else panic("no group is empty")
  )
  groups
}
