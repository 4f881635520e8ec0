// Slow, plain ways to read a remark, for tests to compare with. They call none of the real ones.
import time { Date }
import ./book { Book }

// Tries every code at every place.
pub fn all_splits(codes: [Text], text: Str) -> List<List<Text>> {
  if text.is_empty() { return [[]] }

  var found = List<List<Text>>()
  for code in Set.of(codes) {
    rest = text.strip_prefix(code) else continue
    for split in all_splits(codes, rest) { found.push([code] + split) }
  }

  found
}

// How few characters can be left unexplained.
pub fn fewest_unexplained(codes: [Text], text: Str) -> Int {
  if text.is_empty() { return 0 }

  var fewest = 1 + fewest_unexplained(codes, text[1..])
  for code in Set.of(codes) {
    if text.strip_prefix(code) is some(rest) {
      fewest = min(fewest, fewest_unexplained(codes, rest))
    }
  }

  fewest
}

// The codes that read a remark of this day.
pub fn codes_on(book: Book, day: Date) -> List<Text> {
  book.codes.keys()
    .filter(it => not (book.codes[it].last_day is some(last) and last < day))
    .map(it => Text(it))
}

pub fn splits_of(book: Book, text: Str, day: Date) -> List<List<Text>> {
  all_splits(codes_on(book, day), text)
}

// The codes that a remark relies on, from the words of NOTES.md.
pub fn relied_on(book: Book, text: Str, day: Date) -> List<Text> {
  all = splits_of(book, text, day)
  codes_on(book, day)
    .filter(it => if all.is_empty() { text.contains(it) } else { all.any(split => split.has(it)) })
}
