// What the chief can do to a code that's in the book.
part revision_proofs

import calls { Edit, Seen }
import time { Date }
import server/backend { Staff, Tx }
import ../share/book { Code, Meaning, Topic }
import ../share/shorthand { Letters }
import ./access
import ./proposals { trimmed }
import ./state { State }

pub data Wording { meaning: Meaning, topic: Topic }

// A code as the chief saw it when they chose to retire or remove it.
pub data SeenCode { letters: Letters, meaning: Text, last_day: Date? }

fn SeenCode.new(letters: Letters, code: Code) -> SeenCode {
  SeenCode { letters, meaning: code.meaning, last_day: code.last_day }
}

// A code's topic is only for finding it, so that can always change.
export mutation reword(
  _chief: Staff,
  edit db: State,
  edit tx: Tx,
  letters: Letters,
  wording: Edit<Wording>,
) -> Wording {
  saved = access.code(db, letters)
  typed = wording.over(Wording { meaning: saved.meaning, topic: saved.topic })
  code = Code { ..saved, meaning: trimmed(typed.meaning), topic: typed.topic }
  if code.meaning != saved.meaning { check_unlocked(db, letters, "given a different meaning") }
  if code != saved { db.set_code(tx, letters, code) }
  Wording { meaning: code.meaning, topic: code.topic }
}

export mutation remove(_chief: Staff, edit db: State, edit tx: Tx, seen: Seen<SeenCode>) {
  letters = seen.value.letters
  seen.check_unchanged(SeenCode(letters, access.code(db, letters)))
  check_unlocked(db, letters, "removed")
  db.set_code(tx, letters, none)
}

export mutation retire(
  _chief: Staff,
  edit db: State,
  edit tx: Tx,
  seen: Seen<SeenCode>,
  last_day: Date,
) {
  letters = seen.value.letters
  saved = access.code(db, letters)
  if saved.last_day is not none { fail calls.invalid("{letters} has already been retired.") }
  seen.check_unchanged(SeenCode(letters, saved))
  state.check_has_come(last_day, tx, field: "last_day")

  if db.last_reliance(letters) is some(needed) and last_day < needed {
    why = "A remark from {needed} relies on {letters}, so its last day can't be before that."
    fail calls.invalid(why, field: "last_day")
  }

  db.set_code(tx, letters, Code { ..saved, last_day })
}

fn check_unlocked(db: State, letters: Letters, change: Str) {
  why = match db.reliance_on(letters) {
    :unused => return
    :ended => "A remark once relied on {letters}"
    :current(_) => "A saved remark relies on {letters}"
  }

  fail calls.invalid("{why}, so it can be retired but not {change}.")
}
