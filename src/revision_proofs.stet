// Why rewording, retiring or removing a code changes no saved remark, and correcting its last day
// changes none that had a split. None of this runs.
part of revisions

import ../share/book { Book }
import ./impact_spec { has_same_splits }
import ./last_day_spec { comes_to_rely }
import ./reliance { has_no_split, is_relied_on, relies_on }
import ./state { Remark }

pub type Request = reword(Edit<Wording>) | retire(last_day: Date) | remove

// This is the harm that the rule about relied-on codes is there to stop, so it doesn't mention
// them.
pub fn changes_no_reading(
  chief: Staff,
  edit db: State,
  edit tx: Tx,
  seen: Seen<SeenCode>,
  request: Request,
) -> ProofOnly<Bool> {
  claim if succeeds { result }

  letters = seen.value.letters
  (old_book, log, needed) = (db.book(), db.remarks.all().values(), db.last_reliance(letters))
  prove every remark in log {
    if relies_on(remark.line(old_book), letters) { needed is some(day) and remark.logged_on <= day }
  }

  match request {
    :reword(wording) => _ = reword(chief, edit db, edit tx, letters, wording)
    :retire(last_day) => retire(chief, edit db, edit tx, seen, last_day)
    :remove => remove(chief, edit db, edit tx, seen)
  }

  (new_book, new_log) = (db.book(), db.remarks.all().values())
  prove every other: Letters {
    other == letters or new_book.codes.get(other) == old_book.codes.get(other)
  }

  prove every day: Date { old_book.has(letters, day) or not new_book.has(letters, day) }
  prove if needed is some(day) {
    new_book.has(letters, day)
      and new_book.codes.get(letters)?.meaning == old_book.codes.get(letters)?.meaning
  }

  prove every remark in log { reads_the_same(remark, old_book, new_book) } by {
    keeps_remark(remark, old_book, new_book, letters, needed)
  }

  proof_only(new_log == log and every remark in log { reads_the_same(remark, old_book, new_book) })
}

// Whether it has the splits that it had, and their codes mean what they did.
spec fn reads_the_same(remark: Remark, before: Book, after: Book) -> Bool {
  has_same_splits(remark, before, after) and every codes: List<Text> {
    if remark.line(before).is_split(codes) {
      every it in codes {
        after.codes.get(it)?.meaning == before.codes.get(it)?.meaning
      }
    }
  }
}

proof fn keeps_remark(remark: Remark, before: Book, after: Book, letters: Letters, needed: Date?) {
  require every other: Letters {
    other == letters or after.codes.get(other) == before.codes.get(other)
  }

  require before.has(letters, remark.logged_on) or not after.has(letters, remark.logged_on)
  require if relies_on(remark.line(before), letters) {
    needed is some(day) and remark.logged_on <= day
  }

  require if needed is some(day) {
    after.has(letters, day)
      and after.codes.get(letters)?.meaning == before.codes.get(letters)?.meaning
  }

  claim reads_the_same(remark, before, after)
}

// The same for correcting a last day, which may give the code more days as well as fewer. Only a
// remark with no split can gain any, and none comes to rely on the code unless that was confirmed.
pub fn correction_does_no_harm(
  chief: Staff,
  edit db: State,
  edit tx: Tx,
  seen: Seen<CodeVersion>,
  last_day: Date,
  confirmed: Confirmation?,
  id: Text,
) -> ProofOnly<Bool> {
  claim if succeeds { result }

  letters = seen.value.letters
  (old_book, was) = (db.book(), db.remarks.get(id))
  correct_last_day(chief, edit db, edit tx, seen, last_day, confirmed)
  remark = was else return proof_only(db.remarks.row(id) is none)
  (tried, new_book) = (old_book.with_last_day(letters, last_day), db.book())
  prove every other: Letters { new_book.codes.get(other) == tried.codes.get(other) }
  prove if is_relied_on(remark.line(old_book), letters) { new_book.has(letters, remark.logged_on) }
  proof survives_correction(remark, old_book, tried, new_book, letters)
  proof_only(
    db.remarks.row(id) == remark
      and (has_no_split(remark.line(old_book)) or reads_the_same(remark, old_book, new_book))
      and if comes_to_rely(remark, letters, old_book, new_book) {
        confirmed is some(it) and it.letters == letters and remark.logged_on <= it.latest_day
      } else {
        true
      }
  )
}

proof fn survives_correction(
  remark: Remark,
  before: Book,
  tried: Book,
  after: Book,
  letters: Letters,
) {
  require every other: Letters {
    other == letters or after.codes.get(other) == before.codes.get(other)
  }

  require every other: Letters { after.codes.get(other) == tried.codes.get(other) }
  require after.codes.get(letters)?.meaning == before.codes.get(letters)?.meaning
  require if is_relied_on(remark.line(before), letters) { after.has(letters, remark.logged_on) }
  claim comes_to_rely(remark, letters, before, after)
    == comes_to_rely(remark, letters, before, tried)
  claim if not comes_to_rely(remark, letters, before, tried) {
    reads_the_same(remark, before, after)
  }
}
