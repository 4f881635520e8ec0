import ../share/book { Book }
import ../share/samples { Sign, day, spelled }
import ../share/shorthand { Letters }
import ../share/slow_models { all_splits }
import ./clash { all_texts, is_clash }

// Days are numbered. No code is retired as late as `any_later_day`.
type LastDay = Int where 1 <= it <= 4
const any_later_day = 5

fn date_of(number: Int) -> Date { day("2020-01-0{number}") }

type Short = List<Sign> where 1 <= it.size <= 3
type FewCodes = List<(Short, LastDay?)> where it.size <= 6

fn trial_with(codes: FewCodes, proposed: Short) -> Trial {
  var book = Book {}
  for (signs, last_day) in codes {
    book.codes[Letters(spelled(signs))] = Code {
      meaning: "old",
      topic: :other,
      last_day: last_day.map(it => date_of(it)),
    }
  }

  Trial(book, Letters(spelled(proposed)), Code { meaning: "new", topic: :other })
}

// The codes that would read a remark of that day, once the proposed one is in the book.
fn codes_on(trial: Trial, number: Int) -> List<Text> {
  all = trial.after.codes
  all.keys()
    .filter(it => not (all[it].last_day is some(last) and last < date_of(number)))
    .map(it => Text(it))
}

// The slow model, which tries every short remark.
fn short_clashes(trial: Trial, number: Int) -> List<Text> {
  codes = codes_on(trial, number)
  all_texts(6).filter(text => is_clash(codes, trial.letters, text))
}

test "a code only gets the all-clear if no remark of any date could be misread" (
  codes: FewCodes,
  proposed: Short,
) {
  trial = trial_with(codes, proposed)
  if future_clash(trial) is none {
    for number in 1..=any_later_day { expect short_clashes(trial, number) == [] }
  }
}

test "a warning has the latest day with a clash, and two readings of that day's shortest" (
  codes: FewCodes,
  proposed: Short,
) {
  trial = trial_with(codes, proposed)
  warning = future_clash(trial) else return
  number = warning.last_day?.day else any_later_day
  for later in number + 1..=any_later_day { expect short_clashes(trial, later) == [] }

  :ambiguous(first, second, _) = warning.reading else panic("a clash has two readings")
  (one, other) = (first.map(it => it.letters), second.map(it => it.letters))
  (text, in_use) = (one.join(""), codes_on(trial, number))
  expect is_clash(in_use, trial.letters, text) and (one + other).has(trial.letters)
  expect one != other and all_splits(in_use, text).has(one) and all_splits(in_use, text).has(other)
  expect short_clashes(trial, number).all(it => it.size >= text.size)
}
