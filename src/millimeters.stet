// People give and read lengths in millimeters. Inside the program, they're whole tenths of one.

type Millimeters = Decimal(1)

// Returns none unless it's a number with at most one decimal place.
pub fn read(text: Str) -> Int? { Millimeters.read(text)?.units }

pub fn text(tenths: Int) -> Text { Millimeters.units(tenths).text().without_trailing_zeros() }

expect read("297.5") == 2975 and read("-3") == -30 and read("1.50") == 15
expect read("1.55") is none and read("1,5") is none and read("3mm") is none
expect text(2975) == "297.5" and text(3000) == "300" and text(-5) == "-0.5" and text(0) == "0"
