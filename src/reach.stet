// Which saved remarks a later last day would reach, and what the chief is asked about them.
import json { Json }
import time { Date }
import ../share/book { Book }
import ../share/reading { Verdict, is_verdict, verdict_of }
import ../share/shorthand { Letters }
import ./fingerprint
import ./reliance { has_no_split, is_relied_on, relies_on }
import ./state { Remark, State }

// `before` and `after` go by its splits alone, so a settled remark counts as ambiguous.
pub data Reached { id: Text, remark: Remark, before: Verdict, after: Verdict }

// The saved remarks that would come to rely on the code if this were its last day.
pub fn reached(db: State, letters: Letters, last_day: Date) -> List<Reached> {
  claim are_reached(result, db, letters, last_day)

  before = db.book()
  after = before.with_last_day(letters, last_day)
  log = db.remarks.all().to_list()
  var found = List<Reached>()
  for done, (id, remark) in log {
    invariant every verdict: Verdict {
      found.count(it => it.after == verdict)
        == count_with(log[..done], letters, before, after, verdict)
    }

    if not is_reached(remark, letters, before, after) { continue }
    found.push(Reached {
      id,
      remark,
      before: verdict_of(remark.line(before)),
      after: verdict_of(remark.line(after)),
    })
  }

  found
}

fn is_reached(remark: Remark, letters: Letters, before: Book, after: Book) -> Bool {
  proved require every other: Letters {
    other == letters or after.codes.get(other) == before.codes.get(other)
  }

  claim result == comes_to_rely(remark, letters, before, after)

  not before.has(letters, remark.logged_on) and relies_on(remark.line(after), letters)
}

// What the chief is shown, and sends back to confirm it. The counts are of what would become of the
// remarks, and `fingerprint` stands for the whole list.
pub data Reach {
  letters: Letters,
  last_day: Date,
  explained: Int,
  ambiguous: Int,
  unexplained: Int,
  latest_text: Text,
  latest_day: Date,
  fingerprint: Text,
}

// Returns none if there's nothing to confirm.
pub fn summary(db: State, letters: Letters, last_day: Date, all: [Reached]) -> Reach? {
  proved require are_reached(all, db, letters, last_day)
  claim is_reach(result, db, letters, last_day)

  latest = try all.max_by(it => it.remark.logged_on)
  Reach {
    letters,
    last_day,
    explained: all.count(it => it.after is :clear),
    ambiguous: all.count(it => it.after is :ambiguous),
    unexplained: all.count(it => it.after is :unexplained),
    latest_text: latest.remark.text,
    latest_day: latest.remark.logged_on,
    fingerprint: fingerprint_of(db.book().with_last_day(letters, last_day), all),
  }
}

// What the confirmation depends on, for one remark. The count shows any correction of its letters
// or its date, even one that has been undone. Its reading is in words, which leave out the topics.
data Stake is Json { id: Text, rewrite_count: Int, note: Text, reading_hash: Text }

fn fingerprint_of(after: Book, all: [Reached]) -> Text {
  stakes = all.map(it => Stake {
    id: it.id,
    rewrite_count: it.remark.rewrite_count,
    note: it.remark.note,
    reading_hash: fingerprint.of_text(
      it.after.name + reading.read(it.remark.line(after)).in_words()
    ),
  })

  fingerprint.of(stakes)
}

// ## What it means for those to be right

pub spec fn comes_to_rely(remark: Remark, letters: Letters, before: Book, after: Book) -> Bool {
  is_relied_on(remark.line(after), letters) and not is_relied_on(remark.line(before), letters)
}

// How many saved remarks would come to rely on the code, and then have this verdict.
spec fn count_with(
  log: [(Text, Remark)],
  letters: Letters,
  before: Book,
  after: Book,
  verdict: Verdict,
) -> Int {
  log.count(((_, it)) => {
    comes_to_rely(it, letters, before, after) and verdict_of(it.line(after)) == verdict
  })
}

spec fn are_reached(all: [Reached], db: State, letters: Letters, last_day: Date) -> Bool {
  (before, after) = (db.book(), db.book().with_last_day(letters, last_day))
  every (_, remark) in db.remarks.entries() {
    if comes_to_rely(remark, letters, before, after) {
      any it in all { it.remark == remark }
    }
  }
    and every it in all {
      db.remarks.row(it.id) == it.remark
        and comes_to_rely(it.remark, letters, before, after)
        and is_verdict(it.remark.line(before), it.before)
    }
    and every verdict: Verdict {
      all.count(it => it.after == verdict)
        == count_with(db.remarks.entries(), letters, before, after, verdict)
    }
}

// Whether it's a true account of the remarks that would come to rely on the code, or none if there
// are none. This says nothing of the fingerprint.
pub spec fn is_reach(shown: Reach?, db: State, letters: Letters, last_day: Date) -> Bool {
  (before, after) = (db.book(), db.book().with_last_day(letters, last_day))
  log = db.remarks.entries()
  reach = shown else return every (_, it) in log { not comes_to_rely(it, letters, before, after) }
  (reach.letters, reach.last_day) == (letters, last_day)
    and reach.explained == count_with(log, letters, before, after, :clear)
    and reach.ambiguous == count_with(log, letters, before, after, :ambiguous)
    and reach.unexplained == count_with(log, letters, before, after, :unexplained)
    and every (_, it) in log {
      if comes_to_rely(it, letters, before, after) { it.logged_on <= reach.latest_day }
    }
    and any (_, it) in log {
      comes_to_rely(it, letters, before, after)
        and it.text == reach.latest_text
        and it.logged_on == reach.latest_day
    }
}

// Whether each saved remark that would come to rely on the code is unexplained now.
pub spec fn only_reaches_unexplained(db: State, letters: Letters, last_day: Date) -> Bool {
  (before, after) = (db.book(), db.book().with_last_day(letters, last_day))
  every (_, it) in db.remarks.entries() {
    if comes_to_rely(it, letters, before, after) { has_no_split(it.line(before)) }
  }
}
