// What lengths and areas are, for claims: counts of cells, taken one at a time.

// Every cell that a rectangle can hold is within this distance of 0, 0.
pub const reach = 100_000_000

// The total of a number that's given for each cell.
pub spec fn total(of_cell: fn(Int, Int) -> Int) -> Int {
  opaque
  total_below(of_cell, reach)
}

spec fn total_below(of_cell: fn(Int, Int) -> Int, top: Int) -> Int {
  decreases top + reach

  if top <= -reach {
    0
  } else {
    total_below(of_cell, top - 1) + total_of_row(of_cell, top - 1, reach)
  }
}

spec fn total_of_row(of_cell: fn(Int, Int) -> Int, y: Int, right: Int) -> Int {
  decreases right + reach

  if right <= -reach { 0 } else { total_of_row(of_cell, y, right - 1) + of_cell(right - 1, y) }
}

pub proof fn totals_add(a: fn(Int, Int) -> Int, b: fn(Int, Int) -> Int, both: fn(Int, Int) -> Int) {
  require every x: Int, y: Int { both(x, y) == a(x, y) + b(x, y) }
  claim total(both) == total(a) + total(b)

  prove every y in -reach..reach {
    total_of_row(both, y, reach) == total_of_row(a, y, reach) + total_of_row(b, y, reach)
  } by {
    prove every x in -reach..reach + 1 {
      total_of_row(both, y, x) == total_of_row(a, y, x) + total_of_row(b, y, x)
    }
  }

  prove every y in -reach..reach + 1 {
    total_below(both, y) == total_below(a, y) + total_below(b, y)
  }
}

pub proof fn totals_match(a: fn(Int, Int) -> Int, b: fn(Int, Int) -> Int) {
  require every x: Int, y: Int { a(x, y) == b(x, y) }
  claim total(a) == total(b)
}

// So any area fits in an Int, with plenty to spare.
pub const most = 4 * reach * reach

pub proof fn count_is_bounded(f: fn(Int, Int) -> Int) {
  require every x: Int, y: Int { 0 <= f(x, y) <= 1 }
  claim 0 <= total(f) <= most

  total_of_steps((_, _) => 1, x => x, y => y)
  totals_differ(f, (_, _) => 1)
  total_bounds_each(f)
}

// A number for each cell that's the step in one function of x, times the step in one of y.
pub proof fn total_of_steps(f: fn(Int, Int) -> Int, across: fn(Int) -> Int, up: fn(Int) -> Int) {
  require every x in -reach..reach {
    every y in -reach..reach { f(x, y) == (across(x + 1) - across(x)) * (up(y + 1) - up(y)) }
  }

  claim total(f) == (across(reach) - across(-reach)) * (up(reach) - up(-reach))

  prove every y in -reach..reach {
    total_of_row(f, y, reach) == (across(reach) - across(-reach)) * (up(y + 1) - up(y))
  } by {
    prove every x in -reach..reach + 1 {
      total_of_row(f, y, x) == (across(x) - across(-reach)) * (up(y + 1) - up(y))
    }
  }

  prove every y in -reach..reach + 1 {
    total_below(f, y) == (across(reach) - across(-reach)) * (up(y) - up(-reach))
  }
}

// If one is never above the other, their totals differ by as much as they do at any cell.
pub proof fn totals_differ(a: fn(Int, Int) -> Int, b: fn(Int, Int) -> Int) {
  require every x: Int, y: Int { a(x, y) <= b(x, y) }
  claim every x in -reach..reach {
    every y in -reach..reach { b(x, y) - a(x, y) <= total(b) - total(a) }
  }

  totals_add(a, (x, y) => b(x, y) - a(x, y), b)
  total_bounds_each((x, y) => b(x, y) - a(x, y))
}

proof fn total_bounds_each(f: fn(Int, Int) -> Int) {
  require every x: Int, y: Int { f(x, y) >= 0 }
  claim every x in -reach..reach {
    every y in -reach..reach { f(x, y) <= total(f) }
  }

  prove every y in -reach..reach {
    every x in -reach..reach { f(x, y) <= total_of_row(f, y, reach) }
  }

  prove every top in -reach..reach + 1 {
    total_below(f, top) >= 0
      and every y in -reach..top { total_of_row(f, y, reach) <= total_below(f, top) }
  }
}
