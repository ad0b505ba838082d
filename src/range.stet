// Ranges of coordinates, or of the grid's offsets.
import ./cells

part proofs/range

// One end of a range. This has room for any coordinate or offset, less a tile or a repeat.
type Bound = Int where -1_000_000_000 <= it <= 1_000_000_000

// It includes `from`, but not `to`.
pub data Range { from: Bound, to: Bound }

pub fn Range.has(self, at: Int) -> Bool { @from <= at < @to }

// The same for claims, whose numbers have no limit.
pub spec fn Range.holds(self, at: Int) -> Bool { @from <= at < @to }

// Both of its ends are Coordinates.
pub spec fn Range.is_in_reach(self) -> Bool {
  @from.abs() <= cells.reach and @to.abs() <= cells.reach
}

// How many of the ranges hold this number.
pub spec fn holding(ranges: [Range], at: Int) -> Int {
  ranges.count(range => range.from <= at < range.to)
}
