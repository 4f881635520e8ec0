import ./book { Code }
import ./samples { Sentence, Word, book_of, day, some_day, spelled }
import ./slow_models { all_splits }

fn split(codes: [Text], text: Str) -> Splits {
  Line { book: book_of(codes), day: some_day, text }.splits()
}

test "a split has to use every character" {
  expect split(["BLN", "OK"], "BLNOK") == :one(["BLN", "OK"])
  expect split(["BLN", "OK"], each("BLNOKX", "XBLNOK", "BLNXOK", "BLNO")) == :no_split
  expect split([], "OK") == :no_split
}

test "a code that leads nowhere doesn't hide the split, or count as another" {
  expect split(["RA", "RAD", "DRY"], "RADRY") == :one(["RA", "DRY"])
  expect split(["RA", "RAD", "OK"], "RADOK") == :one(["RAD", "OK"])
}

test "two splits are found, even if they only differ in the middle" {
  expect split(["OK", "NO", "ICE", "NOICE"], "OKNOICEOK")
    == :several(["OK", "NO", "ICE", "OK"], ["OK", "NOICE", "OK"])
}

test "the longest code and the longest remark are read" {
  expect split(["ABCDEFGH"], "ABCDEFGHABCDEFGH") == :one(["ABCDEFGH", "ABCDEFGH"])
  expect split(["A", "AA"], "A".repeat(60)) is :several(_, _)
  expect split(["A", "AA"], "A".repeat(59) + "B") == :no_split
}

test "a retired code reads remarks up to its last day, and none after" {
  var book = book_of([])
  book.codes["GAS"] = Code { meaning: "gas", topic: :other, last_day: day("1998-05-31") }
  expect Line { book, day: day(each("1961-01-01", "1998-05-31")), text: "GAS" }.splits() is :one(_)
  expect Line { book, day: day("1998-06-01"), text: "GAS" }.splits() is :no_split
}

test "it agrees with trying every split" (words: List<Word>, sentence: Sentence) {
  (codes, text) = (words.map(word => spelled(word)), spelled(sentence))
  all = all_splits(codes, text)
  match split(codes, text) {
    :no_split => expect all.is_empty()
    :one(only) => expect all == [only]
    :several(first, second) => expect all.has(first) and all.has(second) and first != second
  }
}
