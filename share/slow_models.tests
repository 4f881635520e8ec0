// Slow, plain ways to read a remark, for tests to compare with. They call none of the real ones.

// Tries every code at every place.
pub fn all_splits(codes: [Text], text: Str) -> List<List<Text>> {
  if text.is_empty() { return [[]] }

  var found = List<List<Text>>()
  for code in Set.of(codes) {
    rest = text.strip_prefix(code) else continue
    for split in all_splits(codes, rest) { found.push([code] + split) }
  }

  found
}

// How few characters can be left unexplained.
pub fn fewest_unexplained(codes: [Text], text: Str) -> Int {
  if text.is_empty() { return 0 }

  var fewest = 1 + fewest_unexplained(codes, text[1..])
  for code in Set.of(codes) {
    if text.strip_prefix(code) is some(rest) {
      fewest = min(fewest, fewest_unexplained(codes, rest))
    }
  }

  fewest
}
