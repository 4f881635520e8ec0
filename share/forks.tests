import ./samples { Sentence, Word, book_of, some_day, spelled }
import ./slow_models { all_splits }

test "a fork skips the codes that all splits have, and offers no dead end" {
  book = book_of(["RA", "N", "NO", "SIG", "NOSIG"])
  line = Line { book, day: some_day, text: "RANOSIGRA" }
  expect next_fork(line, []) is some(fork)
    and fork.before == ["RA"]
    and fork.options == ["NO", "NOSIG"]
  expect next_fork(line, ["RA", "NO"])?.examples == [["RA", "NO", "SIG", "RA"]]
  expect next_fork(line, ["RA", "N"]) is none
}

// The splits that taking each option in turn leads to.
fn reachable(line: Line, picked: [Text]) -> List<List<Text>> {
  fork = next_fork(line, picked) else panic("an option always leads to a split")
  if fork.options.is_empty() { return fork.examples }

  found = fork.options.flat_map(code => reachable(line, fork.before + [code]))
  expect fork.options.size >= 2 and fork.examples.all(it => found.has(it))
  found
}

test "the forks lead to each split once, and to nothing else" (
  words: List<Word>,
  sentence: Sentence,
) {
  (codes, text) = (words.map(word => spelled(word)), spelled(sentence))
  (book, all) = (book_of(codes), all_splits(codes, text))
  line = Line { book, day: some_day, text }
  if all.is_empty() {
    expect next_fork(line, []) is none
  } else {
    expect reachable(line, []).sorted() == all.sorted()
  }
}
