import ../share/reading
import ../share/samples { Sentence, Word, book_of, day, some_day, spelled }
import ../share/slow_models { all_splits, fewest_unexplained }

fn trial(book: Book, letters: Str) -> Trial {
  Trial(book, Letters.of(letters) else never, Code { meaning: "new", topic: :other })
}

fn effect_of(codes: [Text], letters: Str, text: Str) -> Effect? {
  trial(book_of(codes), letters).effect(some_day, RemarkText.of(text) else never)
}

test "each effect is told from the others" {
  expect effect_of(["NO", "ICE"], "NOICE", "NOICE") == :makes_clear_ambiguous
  expect effect_of(["NO", "ICE", "NOICE"], "OK", "NOICEOK") == :makes_unexplained_ambiguous
  expect effect_of(["NO", "ICE", "NOICE", "N"], "OICE", "NOICE") == :adds_reading
  expect effect_of(["NO"], "ICE", "NOICE") == :explains
  expect effect_of(["NO"], "ICE", "NOICEOK") == :partly_explains
  expect effect_of(["NO", "ICE"], "NOICE", "NOICEX") == :only_locks_meaning
}

test "a code's letters alone only make a difference to a remark that's unexplained" {
  expect effect_of(["RA", "DRY"], "RAD", each("RADRY", "OK")) is none
  expect effect_of(["RA", "DRY"], "RAD", "RADRYX") == :only_locks_meaning
}

test "bringing back a code only affects remarks from after its last day" {
  var book = book_of([])
  book.codes["GAS"] = Code { meaning: "gas", topic: :other, last_day: day("1998-05-31") }
  expect trial(book, "GAS").effect(day("1998-05-31"), "GAS") is none
  expect trial(book, "GAS").effect(day("1998-06-01"), "GAS") == :explains
}

test "it agrees with counting every split" (words: List<Word>, word: Word, sentence: Sentence) {
  (codes, letters, text) = (words.map(it => spelled(it)), spelled(word), spelled(sentence))
  (before, after) = (all_splits(codes, text).size, all_splits(codes + [letters], text).size)
  effect = effect_of(codes, letters, text)
  match (before, after) {
    (0, 0) if codes.has(letters) or not text.contains(letters) => expect effect is none
    (0, 0) => {
      is_helped = fewest_unexplained(codes + [letters], text) < fewest_unexplained(codes, text)
      expect effect == if is_helped { :partly_explains } else { :only_locks_meaning }
    }
    (0, 1) => expect effect == :explains
    (0, _) => expect effect == :makes_unexplained_ambiguous
    _ if before == after => expect effect is none
    (1, _) => expect effect == :makes_clear_ambiguous
    _ => expect effect == :adds_reading
  }
}

test "a remark with no effect reads as it did, down to its gaps" (
  words: List<Word>,
  word: Word,
  sentence: Sentence,
) {
  (codes, letters, text) = (words.map(it => spelled(it)), spelled(word), spelled(sentence))
  if codes.has(letters) or effect_of(codes, letters, text) is not none { return }
  tried = trial(book_of(codes), letters)
  expect reading.read(Line { book: tried.after, day: some_day, text })
    == reading.read(Line { book: tried.before, day: some_day, text })
}
