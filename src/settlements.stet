// Recording which of an ambiguous remark's readings was meant, and taking that back.
import calls { Seen }
import server/backend { Tx }
import ../share/splits { Line }
import ./access
import ./roles { Role }
import ./state { Note, Remark, Settlement, State }

// A reading as someone picked it.
pub data Choice { codes: List<Text>, reason: Note = "" }

// A remark as someone saw it when they chose to settle or reopen it. The counts show a change that
// has since been undone too, and leave out its note, which makes no difference.
pub data SeenRemark { id: Text, rewrite_count: Int, settling_count: Int }

pub fn SeenRemark.new(id: Str, saved: Remark) -> SeenRemark {
  SeenRemark { id, rewrite_count: saved.rewrite_count, settling_count: saved.settling_count }
}

export mutation settle(edit db: State, edit tx: Tx, seen: Seen<SeenRemark>, choice: Choice) {
  // Any of its readings is taken, and nothing else.
  claim succeeds
    == (old db.remarks.row(seen.value.id) is some(was)
      and may_decide(was, old tx, seen)
      and was.line((old db).book()).is_one_of_several(choice.codes))
  claim if succeeds {
    db.remarks.row(seen.value.id)?.settlement
        == Settlement { codes: choice.codes, reason: choice.reason, by_id: tx.user_id, at: tx.now }
      and db.remarks.differs_only_at(old db.remarks, seen.value.id)
  }

  saved = unchanged_remark(db, tx, seen)
  settlement = checked(saved.line(db.book()), choice, tx)
  db.set_settlement(seen.value.id, settlement)
}

export mutation reopen(edit db: State, edit tx: Tx, seen: Seen<SeenRemark>) {
  saved = unchanged_remark(db, tx, seen)
  if saved.settlement is none { fail calls.invalid("{saved.text} isn't settled.") }
  db.set_settlement(seen.value.id, none)
}

spec fn may_decide(saved: Remark, tx: Tx, seen: Seen<SeenRemark>) -> Bool {
  (tx.user_id == saved.author_id or tx.role >= Role.chief.rank())
    and seen.value.rewrite_count == saved.rewrite_count
    and seen.value.settling_count == saved.settling_count
}

fn unchanged_remark(db: State, tx: Tx, seen: Seen<SeenRemark>) -> Remark {
  saved = access.remark_to_change(db, tx, seen.value.id)
  seen.check_unchanged(
    SeenRemark(seen.value.id, saved),
    message: "This remark has changed since you looked. Look again, and then decide.",
  )

  saved
}

pub fn checked(line: Line, choice: Choice, tx: Tx) -> Settlement {
  if line.rival_of(choice.codes) is none {
    if line.splits() is :several(_, _) {
      fail calls.invalid("That isn't one of the readings of {line.text}.")
    }

    fail calls.invalid("{line.text} isn't ambiguous, so there's no reading to choose.")
  }

  Settlement { codes: choice.codes, reason: choice.reason, by_id: tx.user_id, at: tx.now }
}
