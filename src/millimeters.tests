// Every text of at most this many of the marks.
fn words(marks: [Str], most: Int) -> List<Text> {
  if most == 0 { return [""] }
  var found: List<Text> = [""]
  for rest in words(marks, most - 1) { found.extend(marks.map(mark => "{mark}{rest}")) }
  found
}

// The ways to write a length with the digits 0 and 7, and what each means in tenths.
fn spellings(most_digits: Int) -> Map<Text, Int> {
  var found = Map<Text, Int>()
  for whole in words(["0", "7"], most_digits) {
    for (ending, tenths) in [("", 0), (".", 0), (".0", 0), (".00", 0), (".7", 7), (".70", 7)] {
      if whole.is_empty() and ending.size < 2 { continue }
      length = ("0{whole}".to_int() else panic("they're digits")) * 10 + tenths
      found["{whole}{ending}"] = length
      found["+{whole}{ending}"] = length
      found["-{whole}{ending}"] = -length
    }
  }

  found
}

test "a word is only read if it's a plain length, and then as that length" {
  lengths = spellings(5)
  for word in words(["0", "7", ".", ",", "+", "-", "e", "E"], 5) {
    expect (word, read(word)) == (word, lengths.get(word))
  }
}
