import ./samples { Sentence, Word, book_of, day, some_day, spelled }
import ./slow_models { all_splits, fewest_unexplained }

fn reading(codes: [Text], text: Str) -> Reading {
  read(Line { book: book_of(codes), day: some_day, text })
}

test "a clear remark is spelled out" {
  expect reading(["BLN", "OK"], "BLNOK") is :clear(pieces) and in_words(pieces) == "bln · ok"
}

test "an ambiguous remark has two readings, and says whether there are more" {
  expect reading(["NO", "ICE", "NOICE"], "NOICE") is :ambiguous(first, second, false)
    and (in_words(first), in_words(second)) == ("no · ice", "noice")
  expect reading(["NO", "ICE", "NOICE", "N", "OICE"], "NOICE") is :ambiguous(_, _, true)
  expect reading(["A", "AA"], "A".repeat(60)) is :ambiguous(_, _, true)
}

test "an unexplained remark shows what's known, and each gap in one piece" {
  expect reading(["BLN", "OK"], "ZBLNXQOKY") is :unexplained(pieces)
    and in_words(pieces) == "[Z?] · bln · [XQ?] · ok · [Y?]"
    and gaps(pieces) == ["Z", "XQ", "Y"]
  expect reading(["RA", "ADRY"], "RADRY") is :unexplained(pieces) and gaps(pieces) == ["R"]
  expect reading([], "BLN") is :unexplained(pieces) and gaps(pieces) == ["BLN"]
}

test "a code that was retired before the remark's day is a gap" {
  var book = book_of(["OK"])
  book.codes["GAS"] = Code { meaning: "gas", topic: :other, last_day: day("1998-05-31") }
  expect read(Line { book, day: some_day, text: "GASOK" }) is :unexplained(pieces)
    and in_words(pieces) == "[GAS?] · ok"
}

test "it agrees with trying every split" (words: List<Word>, sentence: Sentence) {
  (codes, text) = (words.map(word => spelled(word)), spelled(sentence))
  count = all_splits(codes, text).size
  match reading(codes, text) {
    :clear(_) => expect count == 1
    :settled(_, _) => panic("nobody chose a reading")
    :ambiguous(_, _, has_more) => expect count >= 2 and has_more == (count > 2)
    :unexplained(pieces) => {
      expect count == 0 and pieces.map(piece => piece.letters).join("") == text
      expect pieces.all(piece => piece.code is none or codes.has(piece.letters))
      expect gaps(pieces).sum(gap => gap.size) == fewest_unexplained(codes, text)
    }
  }
}

fn settled(codes: [Text], text: Str, chosen: [Text]) -> Reading? {
  settle(Line { book: book_of(codes), day: some_day, text }, chosen)
}

test "a settled remark has the chosen reading, and one other" {
  codes: List<Text> = ["NO", "ICE", "NOICE"]
  expect settled(codes, "NOICE", ["NOICE"]) is some(:settled(chosen, other))
    and (in_words(chosen), in_words(other)) == ("noice", "no · ice")
  expect settled(codes, "NOICE", ["NO", "", "ICE"]) is none
  expect settled(codes, "NOICE", []) is none and settled(codes, "NO", ["NO"]) is none
}

test "each split of an ambiguous remark can be chosen, and nothing else" (
  words: List<Word>,
  sentence: Sentence,
  guess: List<Word>,
) {
  (codes, text) = (words.map(word => spelled(word)), spelled(sentence))
  all = all_splits(codes, text)
  for choice in all + [guess.map(word => spelled(word))] {
    if all.size < 2 or not all.has(choice) {
      expect settled(codes, text, choice) is none
      continue
    }

    some(:settled(chosen, other)) = settled(codes, text, choice) else panic("it's one of several")
    expect chosen.map(it => it.letters) == choice
    expect other != chosen and all.has(other.map(it => it.letters))
  }
}
