// What the chief can do to a code that's in the book.
part revision_proofs

import calls { Edit, Seen }
import time { Date }
import server/backend { Staff, Tx }
import ../share/book { Code, Meaning, Topic }
import ../share/shorthand { Letters }
import ./access
import ./input
import ./reach { Reach, is_reach, only_reaches_unexplained }
import ./state { State }

pub data Wording { meaning: Meaning, topic: Topic }

// A code as the chief saw it when they chose to retire or remove it.
pub data SeenCode { letters: Letters, meaning: Text, last_day: Date? }

fn SeenCode.new(letters: Letters, code: Code) -> SeenCode {
  SeenCode { letters, meaning: code.meaning, last_day: code.last_day }
}

// A code as the chief saw it when they opened the form for its last day. The count is of changes to
// its meaning or its last day, so it shows one that has since been undone too.
pub data SeenRetirement { letters: Letters, change_count: Int }

pub fn SeenRetirement.new(db: State, letters: Letters) -> SeenRetirement {
  var change_count = 0, earlier: SeenCode? = none
  for revision in db.history.all().under(letters).values() {
    became = revision.code.map(code => SeenCode(letters, code))
    if became != earlier { change_count += 1 }
    earlier = became
  }

  SeenRetirement { letters, change_count }
}

// A code's topic is only for finding it, so that can always change.
export mutation reword(
  _chief: Staff,
  edit db: State,
  edit tx: Tx,
  letters: Letters,
  wording: Edit<Wording>,
) -> Wording {
  saved = access.code(db, letters)
  typed = wording.over(Wording { meaning: saved.meaning, topic: saved.topic })
  code = Code { ..saved, meaning: input.meaning(typed.meaning), topic: typed.topic }
  if code.meaning != saved.meaning { check_unlocked(db, letters, "given a different meaning") }
  if code != saved { db.set_code(tx, letters, code) }
  Wording { meaning: code.meaning, topic: code.topic }
}

export mutation remove(_chief: Staff, edit db: State, edit tx: Tx, seen: Seen<SeenCode>) {
  letters = seen.value.letters
  seen.check_unchanged(SeenCode(letters, access.code(db, letters)))
  check_unlocked(db, letters, "removed")
  db.set_code(tx, letters, none)
}

export mutation retire(
  _chief: Staff,
  edit db: State,
  edit tx: Tx,
  seen: Seen<SeenCode>,
  last_day: Date,
) {
  letters = seen.value.letters
  saved = access.code(db, letters)
  if saved.last_day is not none { fail calls.invalid("{letters} has already been retired.") }
  seen.check_unchanged(SeenCode(letters, saved))
  check_last_day(db, tx, letters, last_day)
  db.set_code(tx, letters, Code { ..saved, last_day })
}

// What the chief would have to confirm for this last day, or none if it needs no confirmation.
export query reach_of(_chief: Staff, db: State, letters: Letters, last_day: Date) -> Reach? {
  claim if succeeds { is_reach(result, db, letters, last_day) }

  checked_reach(db, letters, last_day)
}

// `confirmed` is what `reach_of` said, once the chief has agreed to it.
export mutation correct_last_day(
  _chief: Staff,
  edit db: State,
  edit tx: Tx,
  seen: Seen<SeenRetirement>,
  last_day: Date,
  confirmed: Reach? = none,
) {
  // The code stays retired, with its meaning and its topic, and no other code changes.
  claim if succeeds {
    old db.codes.row(seen.value.letters) is some(was)
      and was.last_day is not none
      and db.codes.row(seen.value.letters) == Code { ..was, last_day }
      and db.codes.differs_only_at(old db.codes, seen.value.letters)
  }

  claim if old db.codes.row(seen.value.letters)?.last_day == last_day { identical(db, old db) }
  claim if succeeds and old db.codes.row(seen.value.letters)?.last_day != last_day {
    is_reach(confirmed, old db, seen.value.letters, last_day)
      and only_reaches_unexplained(old db, seen.value.letters, last_day)
  }

  letters = seen.value.letters
  saved = access.code(db, letters)
  present =
    saved.last_day else fail calls.invalid("{letters} is in use, so it has no last day to correct.")
  seen.check_unchanged(
    SeenRetirement(db, letters),
    message: "{letters} has changed since you opened this form. It now means “{saved.meaning}”, "
      + "with {present} as its last day. To correct that, open the form again.",
  )

  if last_day == present { return }
  check_last_day(db, tx, letters, last_day)
  if checked_reach(db, letters, last_day) != confirmed {
    why = if confirmed is none {
      "Saved remarks would come to rely on {letters}, so that day has to be confirmed."
    } else {
      "What that day would do to the log has changed since you were asked. Save it again to see."
    }

    fail calls.invalid(why, field: "last_day").with_code("unconfirmed")
  }

  db.set_code(tx, letters, Code { ..saved, last_day })
}

// Refuses a day that would give a new split to a remark that has any.
fn checked_reach(db: State, letters: Letters, last_day: Date) -> Reach? {
  all = reach.reached(db, letters, last_day)
  harmed = all.filter(it => it.before is not :unexplained)
  if harmed.min_by(it => it.remark.logged_on) is some(first) {
    why = "The remark {first.remark.text} from {first.remark.logged_on} would get a new reading "
      + "with {letters}, so the last day has to be before that."
    fail calls.invalid(why, field: "last_day")
  }

  reach.summary(db, letters, last_day, all)
}

fn check_last_day(db: State, tx: Tx, letters: Letters, last_day: Date) {
  input.check_has_come(last_day, tx, field: "last_day")
  if db.last_reliance(letters) is some(needed) and last_day < needed {
    why = "A remark from {needed} relies on {letters}, so its last day can't be before that."
    fail calls.invalid(why, field: "last_day")
  }
}

fn check_unlocked(db: State, letters: Letters, change: Str) {
  why = match db.reliance_on(letters) {
    :unused => return
    :ended => "A remark once relied on {letters}"
    :current(_) => "A saved remark relies on {letters}"
  }

  fail calls.invalid("{why}, so it can be retired but not {change}.")
}
