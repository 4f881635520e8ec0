import ../share/book { Book, Code }
import ../share/samples { Sign, Word, day, spelled }
import ../share/shorthand { Letters }
import ../share/slow_models { all_splits, codes_on }

test "a code clashes if it's made of others, is part of one, or straddles two" {
  expect shortest_clash(["NO", "ICE", "NOICE"], each("NOICE", "ICE")) == "NOICE"
  expect shortest_clash(["RA", "DRY", "RY", "RAD"], "RAD") == "RADRY"
  expect shortest_clash(["AB", "CD", "EF", "A", "BC", "F", "DE"], "DE") == "ABCDEF"
}

test "a code doesn't clash just by being the start of another" {
  expect shortest_clash(["RA", "DRY", "RAD"], "RAD") is none
  expect shortest_clash(["A", "AB", "BB"], "BB") is none  // This race could go on for ever.
}

test "a new code isn't blamed for a clash between others" {
  expect shortest_clash(["NO", "SIG", "NOSIG", "GW"], "GW") is none
}

// The slow model: whether two splits share no cut, and one of them has the new code.
fn is_clash(codes: [Text], new_code: Str, text: Str) -> Bool {
  all = all_splits(codes, text)
  all.any(one => {
    one.has(new_code)
      and all.any(other => other != one and not cuts(other).any(at => cuts(one).has(at)))
  })
}

fn cuts(split: [Text]) -> List<Int> {
  List.filled_by(split.size - 1, i => split[..i + 1].sum(code => code.size))
}

fn all_texts(max_size: Int) -> List<Text> {
  if max_size == 0 { return [] }
  shorter: List<Text> = [""] + all_texts(max_size - 1)
  shorter.flat_map(text => ["{text}A", "{text}B"])
}

type FewWords = List<Word> where it.size <= 4

test "it agrees with trying every short text" (words: FewWords, word: Word) {
  new_code = spelled(word)
  codes = Set.of(words.map(it => spelled(it)) + [new_code]).keys()
  shortest =
    all_texts(6).filter(text => is_clash(codes, new_code, text)).map(text => text.size).min()
  if shortest_clash(codes, new_code) is some(text) {
    expect is_clash(codes, new_code, text)
    expect if text.size <= 6 { shortest == text.size } else { shortest is none }
  } else {
    expect shortest is none
  }
}

// ## The latest day with a clash

// Days are numbered. No code is retired as late as `any_later_day`.
type LastDay = Int where 1 <= it <= 4
const any_later_day = 5

fn date_of(number: Int) -> Date { day("2020-01-0{number}") }

type Short = List<Sign> where 1 <= it.size <= 3
type FewCodes = List<(Short, LastDay?)> where it.size <= 6

fn trial_with(codes: FewCodes, proposed: Short) -> Trial {
  var book = Book {}
  for (signs, last_day) in codes {
    book.codes[Letters(spelled(signs))] = Code {
      meaning: "old",
      topic: :other,
      last_day: last_day.map(it => date_of(it)),
    }
  }

  Trial(book, Letters(spelled(proposed)), Code { meaning: "new", topic: :other })
}

// The slow model, which tries every short remark.
fn short_clashes(trial: Trial, number: Int) -> List<Text> {
  codes = codes_on(trial.after, date_of(number))
  all_texts(6).filter(text => is_clash(codes, trial.letters, text))
}

test "a code only gets the all-clear if no remark of any date could be misread" (
  codes: FewCodes,
  proposed: Short,
) {
  trial = trial_with(codes, proposed)
  if future_clash(trial) is none {
    for number in 1..=any_later_day { expect short_clashes(trial, number) == [] }
  }
}

test "a warning has the latest day with a clash, and two readings of that day's shortest" (
  codes: FewCodes,
  proposed: Short,
) {
  trial = trial_with(codes, proposed)
  warning = future_clash(trial) else return
  number = warning.last_day?.day else any_later_day
  for later in number + 1..=any_later_day { expect short_clashes(trial, later) == [] }

  :ambiguous(first, second, _) = warning.reading else panic("a clash has two readings")
  (one, other) = (first.map(it => it.letters), second.map(it => it.letters))
  (text, in_use) = (one.join(""), codes_on(trial.after, date_of(number)))
  expect is_clash(in_use, trial.letters, text) and (one + other).has(trial.letters)
  expect one != other and all_splits(in_use, text).has(one) and all_splits(in_use, text).has(other)
  expect short_clashes(trial, number).all(it => it.size >= text.size)
}
