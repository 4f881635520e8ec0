// Which saved remarks a later last day would reach, and what the chief is asked about them.
import json { Json }
import time { Date }
import ../share/book { Book }
import ../share/reading { Verdict, verdict_of }
import ../share/shorthand { Letters }
import ./impact
import ./reliance { is_relied_on, relies_on }
import ./state { Remark, State }

// `before` and `after` go by its splits alone, so a settled remark counts as ambiguous.
pub data Reached { id: Text, remark: Remark, before: Verdict, after: Verdict }

pub spec fn comes_to_rely(remark: Remark, letters: Letters, before: Book, after: Book) -> Bool {
  is_relied_on(remark.line(after), letters) and not is_relied_on(remark.line(before), letters)
}

// The saved remarks that would come to rely on the code if this were its last day.
pub fn reached(db: State, letters: Letters, last_day: Date) -> List<Reached> {
  before = db.book()
  after = before.with_last_day(letters, last_day)
  db.remarks.all().to_list().filter_map(((id, remark)) => {
    if before.has(letters, remark.logged_on) or not relies_on(remark.line(after), letters) {
      return none
    }

    Reached {
      id,
      remark,
      before: verdict_of(remark.line(before)),
      after: verdict_of(remark.line(after)),
    }
  })
}

// What the chief is shown, and sends back to confirm it. The counts are of what would become of the
// remarks, and `fingerprint` stands for the whole list.
pub data Reach {
  letters: Letters,
  last_day: Date,
  explained: Int,
  ambiguous: Int,
  unexplained: Int,
  latest_text: Text,
  latest_day: Date,
  fingerprint: Text,
}

// Returns none if there's nothing to confirm.
pub fn summary(db: State, letters: Letters, last_day: Date, all: [Reached]) -> Reach? {
  latest = try all.max_by(it => it.remark.logged_on)
  Reach {
    letters,
    last_day,
    explained: all.count(it => it.after is :clear),
    ambiguous: all.count(it => it.after is :ambiguous),
    unexplained: all.count(it => it.after is :unexplained),
    latest_text: latest.remark.text,
    latest_day: latest.remark.logged_on,
    fingerprint: fingerprint(db.book().with_last_day(letters, last_day), all),
  }
}

// What the confirmation depends on, for one remark. The count shows any correction of its letters
// or its date, even one that has been undone. Its reading is in words, which leave out the topics.
data Stake is Json { id: Text, rewrite_count: Int, note: Text, reading_hash: Text }

fn fingerprint(after: Book, all: [Reached]) -> Text {
  stakes = all.map(it => Stake {
    id: it.id,
    rewrite_count: it.remark.rewrite_count,
    note: it.remark.note,
    reading_hash: impact.hash(it.after.name + reading.read(it.remark.line(after)).in_words()),
  })

  impact.hash(json.encode(stakes))
}
