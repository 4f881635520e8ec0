// Saving remarks from the log.
import calls
import time { Date }
import server/backend { Tx, User }
import ../share/shorthand { RemarkText }
import ./state { Note, Remark, State }

// A remark as someone typed it.
pub data Entry { text: Text, logged_on: Date, note: Note = "" }

export query latest(_user: User, db: State) -> List<Text> {
  db.remarks.all().reversed().limit(6).map(row => Text(row.value().text))
}

// Returns the new remark's id.
export mutation save(edit db: State, edit tx: Tx, entry: Entry) -> Text {
  remark = Remark {
    text: checked_text(entry.text),
    logged_on: entry.logged_on,
    note: entry.note,
    author_id: tx.user_id,
    saved_at: tx.now,
  }

  check_not_future(remark.logged_on, tx.now)
  id = tx.new_id()
  db.remarks.insert(id, remark)
  id
}

fn checked_text(typed: Str) -> RemarkText {
  RemarkText.of(shorthand.tidy(typed)) else fail calls.invalid(shorthand.remark_hint, field: "text")
}

fn check_not_future(day: Date, now: Moment) {
  if day > time.date(now) {
    fail calls.invalid("That day hasn't come yet. The log's dates are in UTC.", field: "logged_on")
  }
}
