// Finds the saved remarks that a later last day would reach.
import time { Date }
import ../share/book { Book }
import ../share/reading { Verdict, verdict_of }
import ../share/shorthand { Letters }
import ./last_day_spec { are_reached, comes_to_rely, count_with }
import ./reliance { relies_on }
import ./state { Remark, State }

// `before` and `after` go by its splits alone, so a settled remark counts as ambiguous.
pub data ReachedRemark { id: Text, remark: Remark, before: Verdict, after: Verdict }

// The saved remarks that would come to rely on the code if this were its last day.
pub fn reached_remarks(db: State, letters: Letters, last_day: Date) -> List<ReachedRemark> {
  claim are_reached(result, db, letters, last_day)

  before = db.book()
  after = before.with_last_day(letters, last_day)
  log = db.remarks.all().to_list()
  var found = List<ReachedRemark>()
  for done, (id, remark) in log {
    invariant every verdict: Verdict {
      found.count(it => it.after == verdict)
        == count_with(log[..done], letters, before, after, verdict)
    }

    if not is_reached(remark, letters, before, after) { continue }
    found.push(ReachedRemark {
      id,
      remark,
      before: verdict_of(remark.line(before)),
      after: verdict_of(remark.line(after)),
    })
  }

  found
}

fn is_reached(remark: Remark, letters: Letters, before: Book, after: Book) -> Bool {
  proved require every other: Letters {
    other == letters or after.codes.get(other) == before.codes.get(other)
  }

  claim result == comes_to_rely(remark, letters, before, after)

  not before.has(letters, remark.logged_on) and relies_on(remark.line(after), letters)
}
