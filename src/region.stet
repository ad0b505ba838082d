// A region is any shape with square corners, kept as a list of rectangles that don't overlap.
import ./cells
import ./range { Range, holding }
import ./rect { Coordinate, Rect }

part proofs/region

// How many of the rectangles hold the cell at x, y. In a region, that's 0 or 1.
pub spec fn layers(rects: [Rect], x: Int, y: Int) -> Int {
  rects.count(rect => rect.left <= x < rect.right and rect.bottom <= y < rect.top)
}

pub spec fn all_layers(regions: [List<Rect>], x: Int, y: Int) -> Int {
  regions.sum(region => layers(region, x, y))
}

// No rectangle is empty, and no two hold the same cell.
pub spec fn is_region(rects: [Rect]) -> Bool {
  none_is_empty(rects) and every x: Int, y: Int { layers(rects, x, y) <= 1 }
}

pub spec fn none_is_empty(rects: [Rect]) -> Bool {
  every rect in rects { rect.left < rect.right and rect.bottom < rect.top }
}

// Each row of the strip is in the shape, and reaches from one of its edges to the next.
pub spec fn reaches_across(strip: Rect, shape: [Rect]) -> Bool {
  every y in strip.bottom..strip.top { is_segment(shape, strip.left, strip.right, y) }
}

// A segment is an unbroken line of cells, from one edge of the shape to the next.
pub spec fn is_segment(shape: [Rect], left: Int, right: Int, y: Int) -> Bool {
  left < right
    and layers(shape, left - 1, y) == 0
    and layers(shape, right, y) == 0
    and every x in left..right { layers(shape, x, y) > 0 }
}

// The same, for each column of the strip.
pub spec fn reaches_up(strip: Rect, shape: [Rect]) -> Bool {
  every x in strip.left..strip.right { is_upright_segment(shape, x, strip.bottom, strip.top) }
}

pub spec fn is_upright_segment(shape: [Rect], x: Int, bottom: Int, top: Int) -> Bool {
  bottom < top
    and layers(shape, x, bottom - 1) == 0
    and layers(shape, x, top) == 0
    and every y in bottom..top { layers(shape, x, y) > 0 }
}

pub spec fn cell_count(rects: [Rect]) -> Int {
  claim if is_region(rects) { 0 <= result <= cells.most }

  proof if is_region(rects) { cells.count_is_bounded((x, y) => layers(rects, x, y)) }

  cells.total((x, y) => layers(rects, x, y))
}

pub fn area(region: [Rect]) -> Int {
  proved require is_region(region)
  claim never panics
  claim result == cell_count(region)

  proof areas_count_cells(region)
  region.sum(rect => rect.area())
}

pub fn has(region: [Rect], x: Int, y: Int) -> Bool { region.any(rect => rect.has(x, y)) }

// The smallest rectangle around a region.
pub fn bounds(region: [Rect]) -> Rect {
  require not region.is_empty()
  claim every rect in region { is_around(result, rect) }
  claim every outer: Rect {
    if every rect in region { is_around(outer, rect) } { is_around(outer, result) }
  }

  claim every x: Int, y: Int {
    if layers(region, x, y) > 0 { result.has(x, y) }
  }

  var box = region[0]
  for rect in region {
    box = Rect {
      left: min(box.left, rect.left),
      bottom: min(box.bottom, rect.bottom),
      right: max(box.right, rect.right),
      top: max(box.top, rect.top),
    }
  }

  box
}

pub spec fn is_within(rects: [Rect], box: Rect) -> Bool {
  every x: Int, y: Int {
    if layers(rects, x, y) > 0 { box.holds(x, y) }
  }
}

pub spec fn is_around(box: Rect, rect: Rect) -> Bool {
  box.left <= rect.left
    and rect.right <= box.right
    and box.bottom <= rect.bottom
    and rect.top <= box.top
}

// The part of a region that's inside the window.
pub fn within(region: [Rect], window: Rect) -> List<Rect> {
  claim none_is_empty(result)
  claim every x: Int, y: Int {
    layers(result, x, y) == if window.has(x, y) { layers(region, x, y) } else { 0 }
  }

  var kept = List<Rect>()
  for rect in region {
    if rect.overlaps(window) { kept.push(rect.intersection(window)) }
  }

  kept
}

// The part of a region that's outside the hole.
pub fn without(region: [Rect], hole: Rect) -> List<Rect> {
  claim if none_is_empty(region) { none_is_empty(result) }
  claim every x: Int, y: Int {
    layers(result, x, y) == if hole.has(x, y) { 0 } else { layers(region, x, y) }
  }

  var kept = List<Rect>()
  for at, rect in region {
    invariant every x: Int, y: Int {
      layers(kept, x, y) == if hole.has(x, y) { 0 } else { layers(region[..at], x, y) }
    }

    if rect.overlaps(hole) { kept.append(around(rect, hole)) } else { kept.push(rect) }
  }

  kept
}

// What's left of a rectangle below a hole, above it, and to each side of it.
fn around(rect: Rect, hole: Rect) -> List<Rect> {
  require rect.overlaps(hole)
  claim none_is_empty(result)
  claim every x: Int, y: Int {
    layers(result, x, y) == Int(rect.has(x, y) and not hole.has(x, y))
  }

  cut = rect.intersection(hole)
  var sides = List<Rect>()
  if rect.bottom < cut.bottom { sides.push(Rect { ..rect, top: cut.bottom }) }
  if cut.top < rect.top { sides.push(Rect { ..rect, bottom: cut.top }) }
  if rect.left < cut.left { sides.push(Rect { ..cut, left: rect.left, right: cut.left }) }
  if cut.right < rect.right {
    sides.push(Rect { ..cut, left: cut.right, right: rect.right })
  }

  sides
}

// Whether the region holds every cell of the target.
pub fn covers(region: [Rect], target: Rect) -> Bool {
  claim if result {
    every x: Int, y: Int { Int(target.has(x, y)) <= layers(region, x, y) }
  }

  claim if not result and not target.is_empty() {
    any x: Int, y: Int { target.has(x, y) and layers(region, x, y) == 0 }
  }

  var bare: List<Rect> = [target]
  for at, rect in region {
    invariant every x: Int, y: Int {
      Int(target.has(x, y)) <= layers(bare, x, y) + layers(region[..at], x, y)
    }

    invariant if not target.is_empty() { none_is_empty(bare) }
    invariant every x: Int, y: Int {
      if layers(bare, x, y) > 0 { target.has(x, y) and layers(region[..at], x, y) == 0 }
    }

    bare = without(bare, rect)
  }

  prove if bare.size > 0 and not target.is_empty() {
    layers(bare, bare[0].left, bare[0].bottom) > 0
  }

  bare.is_empty()
}

fn transposed(region: [Rect]) -> List<Rect> {
  claim result.size == region.size and every at, rect in region { result[at] == rect.transposed() }
  claim every x: Int, y: Int { layers(result, x, y) == layers(region, y, x) }

  region.map(rect => rect.transposed())
}

// The ranges between the heights at which one of the rectangles starts or ends, from the bottom up.
// Nothing changes within a band.
pub fn bands(rects: [Rect]) -> List<Range> {
  claim every band in result { band.is_in_reach() and is_band(rects, band.from, band.to) }
  claim every y: Int { holding(result, y) <= 1 }
  claim every rect in rects {
    every y in rect.bottom..rect.top { holding(result, y) == 1 }
  }

  var heights = rects.map(rect => rect.bottom) + rects.map(rect => rect.top)

  heights.sort()
  heights.dedup()
  prove every rect in rects { heights.has(rect.bottom) and heights.has(rect.top) }
  var found = List<Range>()
  for at in 1..heights.size {
    invariant every band in found { band.is_in_reach() and is_band(rects, band.from, band.to) }
    invariant every y: Int {
      holding(found, y) == Int(at > 1 and heights[0] <= y < heights[at - 1])
    }

    found.push(Range { from: heights[at - 1], to: heights[at] })
  }

  found
}

// No rectangle starts or ends between these two heights.
pub spec fn is_band(rects: [Rect], bottom: Int, top: Int) -> Bool {
  bottom < top
    and every rect in rects { not (bottom < rect.bottom < top or bottom < rect.top < top) }
}

// The same region, as strips that each reach from one of its edges to the next on the right, and
// are as tall as they can be. They only depend on its shape, and are ordered by bottom, then left.
pub fn strips(region: [Rect]) -> List<Rect> {
  proved require is_region(region)
  claim is_region(result)
  claim every x: Int, y: Int { layers(result, x, y) == layers(region, x, y) }
  claim every strip in result { reaches_across(strip, region) }

  from_left = region.sorted_by(rect => rect.left)
  prove every x: Int, y: Int { layers(from_left, x, y) == layers(region, x, y) }
  var found = List<Rect>()
  var latest = Map<(Int, Int), Int>()  // The index of the highest strip with each left and right.
  all_bands = bands(region)
  for done, Range { from: bottom, to: top } in all_bands {
    invariant every ends, at in latest {
      0 <= at < found.size and found[at].left == ends.0 and found[at].right == ends.1
    }

    invariant every x: Int, y: Int {
      layers(found, x, y)
        == if holding(all_bands[..done], y) > 0 { layers(region, x, y) } else { 0 }
    }

    proof band_is_uniform(region, bottom, top)
    segments = segments_at(from_left, bottom)
    spec below = found
    for next, Range { from: left, to: right } in segments {
      invariant every ends, at in latest {
        0 <= at < found.size and found[at].left == ends.0 and found[at].right == ends.1
      }

      invariant every strip in found { strip.bottom < strip.top and reaches_across(strip, region) }
      invariant every x: Int, y: Int {
        layers(found, x, y)
          == layers(below, x, y) + if bottom <= y < top { holding(segments[..next], x) } else { 0 }
      }

      prove is_segment(region, left, right, bottom)
      if latest.get((left, right)) is some(at) and found[at].top == bottom {
        found[at].top = top
      } else {
        latest[(left, right)] = found.size
        found.push(Rect { left, bottom, right, top })
      }
    }
  }

  found
}

// The same, with strips that each reach from one edge to the next above it.
pub fn upright_strips(region: [Rect]) -> List<Rect> {
  proved require is_region(region)
  claim is_region(result)
  claim every x: Int, y: Int { layers(result, x, y) == layers(region, x, y) }
  claim every strip in result { reaches_up(strip, region) }

  transposed(strips(transposed(region)))
}

// Whether a region is just the original, moved this far to the right and up.
pub spec fn is_moved(region: [Rect], original: [Rect], right: Int, up: Int) -> Bool {
  opaque
  every x: Int, y: Int { layers(region, x, y) == layers(original, x - right, y - up) }
}

// Tests that by their strips, since the same shape can be made of different rectangles.
pub fn is_copy(region: [Rect], original: [Rect], right: Int, up: Int) -> Bool {
  proved require is_region(region) and is_region(original)
  claim if result { is_moved(region, original, right, up) }

  (found, wanted) = (strips(region), strips(original))
  if found.size != wanted.size { return false }

  for at, strip in found {
    invariant every x: Int, y: Int {
      layers(found[..at], x, y) == layers(wanted[..at], x - right, y - up)
    }

    if not strip.is_copy(wanted[at], right, up) { return false }
  }

  true
}

// The segments at height y, from left to right.
fn segments_at(from_left: [Rect], y: Coordinate) -> List<Range> {
  proved require is_region(from_left)
  proved require every j in 0..from_left.size {
    every i in 0..j { from_left[i].left <= from_left[j].left }
  }

  claim every x: Int { holding(result, x) == layers(from_left, x, y) }
  claim every segment in result { segment.is_in_reach() }
  claim every segment in result { is_segment(from_left, segment.from, segment.to, y) }

  var segments = List<Range>()
  for done, rect in from_left {
    invariant every x: Int { holding(segments, x) == layers(from_left[..done], x, y) }
    invariant are_apart(segments)
    invariant if segments.last() is some(segment) {
      done > 0 and segment.from <= from_left[done - 1].left
    }

    if not (rect.bottom <= y < rect.top) { continue }
    prove holding(segments, rect.left) == 0
    if segments.last() is some(last) and last.to == rect.left {
      segments[segments.size - 1].to = rect.right
    } else {
      segments.push(Range { from: rect.left, to: rect.right })
    }
  }

  segments
}

spec fn are_apart(segments: [Range]) -> Bool {
  every j, segment in segments {
    segment.from < segment.to and every i in 0..j { segments[i].to < segment.from }
  }
}

// Whether two rectangles share a length of edge. Touching at a corner isn't enough.
fn are_joined(a: Rect, b: Rect) -> Bool {
  claim if not a.is_empty() and not b.is_empty() and not a.overlaps(b) {
    result == any x: Int, y: Int, u: Int, v: Int {
      a.holds(x, y) and b.holds(u, v) and are_neighbors(x, y, u, v)
    }
  }

  spec (a_x, a_y) = (max(a.left, min(b.left, a.right - 1)), max(a.bottom, min(b.bottom, a.top - 1)))
  spec (b_x, b_y) = (max(b.left, min(a_x, b.right - 1)), max(b.bottom, min(a_y, b.top - 1)))
  common = a.intersection(b)
  is_joined = common.width() >= 0 and common.height() >= 0 and common.width() + common.height() > 0
  prove if is_joined and not a.is_empty() and not b.is_empty() and not a.overlaps(b) {
    a.holds(a_x, a_y) and b.holds(b_x, b_y) and are_neighbors(a_x, a_y, b_x, b_y)
  }

  is_joined
}

// No cell of the region lies beside the part without being in it.
pub spec fn is_closed_in(part: [Rect], region: [Rect]) -> Bool {
  opaque
  every x: Int, y: Int, u: Int, v: Int {
    if are_neighbors(x, y, u, v) and layers(part, x, y) > 0 and layers(region, u, v) > 0 {
      layers(part, u, v) > 0
    }
  }
}

// The part is in the region and within the window, and it has every such cell that's beside it.
pub spec fn is_part_of(part: [Rect], window: Rect, region: [Rect]) -> Bool {
  opaque
  (every x: Int, y: Int {
    if layers(part, x, y) > 0 { window.holds(x, y) and layers(region, x, y) > 0 }
  })
    and every x: Int, y: Int, u: Int, v: Int {
      if are_neighbors(x, y, u, v)
          and layers(part, x, y) > 0
          and window.holds(u, v)
          and layers(region, u, v) > 0 {
        layers(part, u, v) > 0
      }
    }
}

// Whether the cell at x, y shares a side with the one at u, v.
pub spec fn are_neighbors(x: Int, y: Int, u: Int, v: Int) -> Bool {
  (y == v and (u == x - 1 or u == x + 1)) or (x == u and (v == y - 1 or v == y + 1))
}

// However you take some of its rectangles from the rest, you part two that are joined.
pub spec fn is_connected(part: [Rect]) -> Bool {
  opaque
  every taken: List<Rect> {
    if parts_none(taken, part) {
      every a in part {
        every b in part { taken.has(a) == taken.has(b) }
      }
    }
  }
}

spec fn parts_none(taken: [Rect], part: [Rect]) -> Bool {
  every a in part {
    every b in part {
      if are_joined(a, b) { taken.has(a) == taken.has(b) }
    }
  }
}

// The connected parts of a region, ordered by their lowest edge, and then from the left.
pub fn separate(region: [Rect]) -> List<List<Rect>> {
  proved require is_region(region)
  claim every x: Int, y: Int { all_layers(result, x, y) == layers(region, x, y) }
  claim every part in result { not part.is_empty() and is_region(part) }
  claim every part in result { is_connected(part) and is_closed_in(part, region) }

  var groups = List<List<Rect>>()
  for done, rect in region {
    invariant every group in groups {
      group.size > 0 and none_is_empty(group) and is_connected(group)
    }

    invariant every group in groups { is_closed_in(group, region[..done]) }
    invariant every x: Int, y: Int { all_layers(groups, x, y) == layers(region[..done], x, y) }

    var joined: List<Rect> = [rect], others = List<List<Rect>>()
    prove is_connected(joined)
    for at, group in groups {
      invariant joined.has(rect) and none_is_empty(joined) and is_connected(joined)
      invariant every other in others {
        other.size > 0 and none_is_empty(other) and is_connected(other)
      }

      invariant every other in others { is_closed_in(other, region[..done + 1]) }
      invariant every x: Int, y: Int {
        layers(joined, x, y) + all_layers(others, x, y)
          == Int(rect.has(x, y)) + all_layers(groups[..at], x, y)
      }

      if group.any(member => are_joined(member, rect)) {
        proof joining_connects(joined, group, rect)
        joined.append(group)
      } else {
        proof stays_closed(group, region, done)
        others.push(group)
      }
    }

    prove every x: Int, y: Int { layers(region[..done + 1], x, y) <= layers(region, x, y) }
    proof rest_is_closed(joined, others, region[..done + 1])
    others.push(joined)
    groups = others
  }

  prove region[..region.size] == region
  groups.sort_by(
    group => group.map(rect => (rect.bottom, rect.left)).min() else panic("no group is empty")
  )
  groups
}
