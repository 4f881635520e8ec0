// Retiring a code, and correcting its last day. A last day has to have come, can't be so early that
// it cuts the code off from a remark, and can't be so late that it adds a split to a remark that
// has any. If it reaches unexplained remarks, the chief has to confirm it.
part of revisions

import json { Json }
import ../share/book { Book }
import ../share/reading
import ./fingerprint
import ./last_day_spec { are_reached, is_confirmation, only_reaches_unexplained }
import ./reach { ReachedRemark, reached_remarks }

// A code that's in use reads remarks of any date, so no last day can be too late for it.
export mutation retire(
  _chief: Staff,
  edit db: State,
  edit tx: Tx,
  seen: Seen<SeenCode>,
  last_day: Date,
) {
  letters = seen.value.letters
  saved = access.code(db, letters)
  if saved.last_day is not none { fail calls.invalid("{letters} has already been retired.") }
  seen.check_unchanged(SeenCode(letters, saved))
  input.check_has_come(last_day, tx, field: "last_day")
  check_not_too_early(db, letters, last_day)
  db.set_code(tx, letters, Code { ..saved, last_day })
}

// Which version of a code the form for its last day was opened on. It counts the changes to the
// meaning or the last day, so unlike a SeenCode, it notices one that has been undone.
pub data CodeVersion { letters: Letters, change_count: Int }

pub fn CodeVersion.new(db: State, letters: Letters) -> CodeVersion {
  var change_count = 0, earlier: SeenCode? = none
  for revision in db.history.all().under(letters).values() {
    became = revision.code.map(code => SeenCode(letters, code))
    if became != earlier { change_count += 1 }
    earlier = became
  }

  CodeVersion { letters, change_count }
}

// `confirmed` is what `reach_of` said, once the chief has agreed to it.
export mutation correct_last_day(
  _chief: Staff,
  edit db: State,
  edit tx: Tx,
  seen: Seen<CodeVersion>,
  last_day: Date,
  confirmed: Confirmation? = none,
) {
  // The code stays retired, with its meaning and its topic, and no other code changes.
  claim if succeeds {
    old db.codes.row(seen.value.letters) is some(was)
      and was.last_day is not none
      and db.codes.row(seen.value.letters) == Code { ..was, last_day }
      and db.codes.differs_only_at(old db.codes, seen.value.letters)
  }

  claim if old db.codes.row(seen.value.letters)?.last_day == last_day { identical(db, old db) }
  claim if succeeds and old db.codes.row(seen.value.letters)?.last_day != last_day {
    is_confirmation(confirmed, old db, seen.value.letters, last_day)
      and only_reaches_unexplained(old db, seen.value.letters, last_day)
  }

  letters = seen.value.letters
  saved = access.code(db, letters)
  present =
    saved.last_day else fail calls.invalid("{letters} is in use, so it has no last day to correct.")
  seen.check_unchanged(
    CodeVersion(db, letters),
    message: "{letters} has changed since you opened this form. It now means “{saved.meaning}”, "
      + "with {present} as its last day. To correct that, open the form again.",
  )

  if last_day == present { return }
  input.check_has_come(last_day, tx, field: "last_day")
  check_not_too_early(db, letters, last_day)
  reached = reached_remarks(db, letters, last_day)
  check_not_too_late(letters, reached)

  if confirmation_for(db, letters, last_day, reached) != confirmed {
    why = if confirmed is none {
      "Saved remarks would come to rely on {letters}, so that day has to be confirmed."
    } else {
      "What that day would do to the log has changed since you were asked. Save it again to see."
    }

    fail calls.invalid(why, field: "last_day").with_code("unconfirmed")
  }

  db.set_code(tx, letters, Code { ..saved, last_day })
}

fn check_not_too_early(db: State, letters: Letters, last_day: Date) {
  if db.last_reliance(letters) is some(needed) and last_day < needed {
    why = "A remark from {needed} relies on {letters}, so its last day can't be before that."
    fail calls.invalid(why, field: "last_day")
  }
}

fn check_not_too_late(letters: Letters, reached: [ReachedRemark]) {
  harmed = reached.filter(it => it.before is not :unexplained)
  if harmed.min_by(it => it.remark.logged_on) is some(first) {
    why = "The remark {first.remark.text} from {first.remark.logged_on} would get a new reading "
      + "with {letters}, so the last day has to be before that."
    fail calls.invalid(why, field: "last_day")
  }
}

// ## Confirming a later day

// What the chief is shown, and sends back to confirm it. The counts are of what would become of the
// remarks, and `fingerprint` stands for the whole list.
pub data Confirmation {
  letters: Letters,
  last_day: Date,
  explained: Int,
  ambiguous: Int,
  unexplained: Int,
  latest_text: Text,
  latest_day: Date,
  fingerprint: Text,
}

// What the chief would have to confirm for this last day, or none if it needs no confirmation.
export query reach_of(_chief: Staff, db: State, letters: Letters, last_day: Date) -> Confirmation? {
  claim if succeeds { is_confirmation(result, db, letters, last_day) }

  reached = reached_remarks(db, letters, last_day)
  check_not_too_late(letters, reached)
  confirmation_for(db, letters, last_day, reached)
}

fn confirmation_for(
  db: State,
  letters: Letters,
  last_day: Date,
  reached: [ReachedRemark],
) -> Confirmation? {
  proved require are_reached(reached, db, letters, last_day)
  claim is_confirmation(result, db, letters, last_day)

  latest = try reached.max_by(it => it.remark.logged_on)
  Confirmation {
    letters,
    last_day,
    explained: reached.count(it => it.after is :clear),
    ambiguous: reached.count(it => it.after is :ambiguous),
    unexplained: reached.count(it => it.after is :unexplained),
    latest_text: latest.remark.text,
    latest_day: latest.remark.logged_on,
    fingerprint: fingerprint_of(db.book().with_last_day(letters, last_day), reached),
  }
}

// What a confirmation notices of one remark. The count shows any correction of its letters or its
// date, even one that has been undone. Its reading is in words, which leave out the topics.
data ConfirmedRemark is Json { id: Text, rewrite_count: Int, note: Text, reading_hash: Text }

fn fingerprint_of(after: Book, reached: [ReachedRemark]) -> Text {
  remarks = reached.map(it => ConfirmedRemark {
    id: it.id,
    rewrite_count: it.remark.rewrite_count,
    note: it.remark.note,
    reading_hash: fingerprint.of_text(
      it.after.name + reading.read(it.remark.line(after)).in_words()
    ),
  })

  fingerprint.of(remarks)
}
