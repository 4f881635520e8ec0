import ../share/book { Code }
import ../share/reading
import ../share/samples { Sentence, Word, book_of, day, some_day, spelled }
import ../share/slow_models { all_splits }

fn relied_on(codes: [Text], text: Str) -> List<Text> {
  line = Line { book: book_of(codes), day: some_day, text }
  codes.filter(code => relies_on(line, Letters.of(code) else never))
}

test "a clear remark relies on the codes in its split, and not on others that it happens to have" {
  expect relied_on(["RA", "RAD", "DRY", "OK"], "RADRY") == ["RA", "DRY"]
}

test "an ambiguous remark relies on the codes in a split that isn't shown" {
  codes: List<Text> = ["N", "OICE", "NO", "ICE", "NOICE", "OI"]
  expect relied_on(codes, "NOICE") == ["N", "OICE", "NO", "ICE", "NOICE"]
}

test "an unexplained remark relies on every code that it has" {
  expect relied_on(["RA", "RAD", "DRY", "OK"], "RADRYX") == ["RA", "RAD", "DRY"]
}

test "a remark doesn't rely on a code that was retired before its day" {
  var book = book_of([])
  book.codes["GAS"] = Code { meaning: "gas", topic: :other, last_day: day("1998-05-31") }
  expect relies_on(Line { book, day: day("1998-05-31"), text: each("GAS", "GASX") }, "GAS")
  expect not relies_on(Line { book, day: day("1998-06-01"), text: each("GAS", "GASX") }, "GAS")
}

test "it agrees with trying every split" (words: List<Word>, sentence: Sentence) {
  (codes, text) = (words.map(word => spelled(word)), spelled(sentence))
  all = all_splits(codes, text)
  expect relied_on(codes, text) == codes.filter(code => {
    if all.is_empty() { text.contains(code) } else { all.any(split => split.has(code)) }
  })
}

test "the quick list has the same codes" (words: List<Word>, sentence: Sentence) {
  (codes, text) = (words.map(word => spelled(word)), spelled(sentence))
  expect codes_relied_on(Line { book: book_of(codes), day: some_day, text })
    == Set.of(relied_on(codes, text))
}

// This is the harm that the rule is there to prevent.
test "a remark reads the same without the codes that it doesn't rely on" (
  words: List<Word>,
  sentence: Sentence,
) {
  (codes, text) = (words.map(word => spelled(word)), spelled(sentence))
  expect reading.read(Line { book: book_of(relied_on(codes, text)), day: some_day, text })
    == reading.read(Line { book: book_of(codes), day: some_day, text })
}
