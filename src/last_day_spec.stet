// What it means for the chief to be asked the right thing about a last day. The claims in
// reach.stet and last_days.stet use these terms, and none of this runs.
import time { Date }
import ../share/book { Book }
import ../share/reading { Verdict, is_verdict, verdict_of }
import ../share/shorthand { Letters }
import ./reach { ReachedRemark }
import ./reliance { has_no_split, is_relied_on }
import ./revisions { Confirmation }
import ./state { Remark, State }

pub spec fn comes_to_rely(remark: Remark, letters: Letters, before: Book, after: Book) -> Bool {
  is_relied_on(remark.line(after), letters) and not is_relied_on(remark.line(before), letters)
}

// How many saved remarks would come to rely on the code, and then have this verdict.
pub spec fn count_with(
  log: [(Text, Remark)],
  letters: Letters,
  before: Book,
  after: Book,
  verdict: Verdict,
) -> Int {
  log.count(((_, it)) => {
    comes_to_rely(it, letters, before, after) and verdict_of(it.line(after)) == verdict
  })
}

pub spec fn are_reached(all: [ReachedRemark], db: State, letters: Letters, last_day: Date) -> Bool {
  (before, after) = (db.book(), db.book().with_last_day(letters, last_day))
  every (_, remark) in db.remarks.entries() {
    if comes_to_rely(remark, letters, before, after) {
      any it in all { it.remark == remark }
    }
  }
    and every it in all {
      db.remarks.row(it.id) == it.remark
        and comes_to_rely(it.remark, letters, before, after)
        and is_verdict(it.remark.line(before), it.before)
    }
    and every verdict: Verdict {
      all.count(it => it.after == verdict)
        == count_with(db.remarks.entries(), letters, before, after, verdict)
    }
}

// Whether it's a true account of the remarks that would come to rely on the code, or none if there
// are none. This says nothing of the fingerprint.
pub spec fn is_confirmation(
  shown: Confirmation?,
  db: State,
  letters: Letters,
  last_day: Date,
) -> Bool {
  (before, after) = (db.book(), db.book().with_last_day(letters, last_day))
  log = db.remarks.entries()
  asked = shown else return every (_, it) in log { not comes_to_rely(it, letters, before, after) }
  (asked.letters, asked.last_day) == (letters, last_day)
    and asked.explained == count_with(log, letters, before, after, :clear)
    and asked.ambiguous == count_with(log, letters, before, after, :ambiguous)
    and asked.unexplained == count_with(log, letters, before, after, :unexplained)
    and every (_, it) in log {
      if comes_to_rely(it, letters, before, after) { it.logged_on <= asked.latest_day }
    }
    and any (_, it) in log {
      comes_to_rely(it, letters, before, after)
        and it.text == asked.latest_text
        and it.logged_on == asked.latest_day
    }
}

// Whether each saved remark that would come to rely on the code is unexplained now.
pub spec fn only_reaches_unexplained(db: State, letters: Letters, last_day: Date) -> Bool {
  (before, after) = (db.book(), db.book().with_last_day(letters, last_day))
  every (_, it) in db.remarks.entries() {
    if comes_to_rely(it, letters, before, after) { has_no_split(it.line(before)) }
  }
}
