// What the chief can do to a code that's in the book. All about its last day is in last_days.stet.
part last_days
part revision_proofs

import calls { Edit, Seen }
import time { Date }
import server/backend { Staff, Tx }
import ../share/book { Code, Meaning, Topic }
import ../share/shorthand { Letters }
import ./access
import ./input
import ./state { State }

pub data Wording { meaning: Meaning, topic: Topic }

// A code as the chief saw it when they chose to retire or remove it. A change that has been undone
// since then makes no difference.
pub data SeenCode { letters: Letters, meaning: Text, last_day: Date? }

fn SeenCode.new(letters: Letters, code: Code) -> SeenCode {
  SeenCode { letters, meaning: code.meaning, last_day: code.last_day }
}

// A code's topic is only for finding it, so that can always change.
export mutation reword(
  _chief: Staff,
  edit db: State,
  edit tx: Tx,
  letters: Letters,
  wording: Edit<Wording>,
) -> Wording {
  saved = access.code(db, letters)
  typed = wording.over(Wording { meaning: saved.meaning, topic: saved.topic })
  code = Code { ..saved, meaning: input.meaning(typed.meaning), topic: typed.topic }
  if code.meaning != saved.meaning { check_unlocked(db, letters, "given a different meaning") }
  if code != saved { db.set_code(tx, letters, code) }
  Wording { meaning: code.meaning, topic: code.topic }
}

export mutation remove(_chief: Staff, edit db: State, edit tx: Tx, seen: Seen<SeenCode>) {
  letters = seen.value.letters
  seen.check_unchanged(SeenCode(letters, access.code(db, letters)))
  check_unlocked(db, letters, "removed")
  db.set_code(tx, letters, none)
}

fn check_unlocked(db: State, letters: Letters, change: Str) {
  why = match db.reliance_on(letters) {
    :unused => return
    :ended => "A remark once relied on {letters}"
    :current(_) => "A saved remark relies on {letters}"
  }

  fail calls.invalid("{why}, so it can be retired but not {change}.")
}
