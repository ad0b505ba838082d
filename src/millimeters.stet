// People give and read lengths in millimeters. Inside the program, they're whole tenths of one.

type Millimeters = Decimal(1)

// Returns none unless it's a plain number with at most one decimal place, which a 0 may follow.
pub fn read(text: Str) -> Int? {
  // Decimal.read would take these too, but 1.200 may mean 1200, and 12e0 is a slip of the finger.
  places = text.cut('.').1?.size else 0
  if places > 2 or text.has('e') or text.has('E') { return none }

  Millimeters.read(text)?.units
}

pub fn text(tenths: Int) -> Text { Millimeters.units(tenths).text().without_trailing_zeros() }

expect read("297.5") == 2975 and read("-3") == -30 and read("1.50") == 15
expect read("1.55") is none and read("1,5") is none and read("3mm") is none
expect text(2975) == "297.5" and text(3000) == "300" and text(-5) == "-0.5" and text(0) == "0"
