// Saving remarks from the log.
import calls
import time { Date }
import server/backend { Tx }
import ../share/shorthand { RemarkText }
import ./state { Note, Remark, State }

// A remark as someone typed it.
pub data Entry { text: Text, logged_on: Date, note: Note = "" }

// Returns the new remark's id.
export mutation save(edit db: State, edit tx: Tx, entry: Entry) -> Text {
  remark = Remark {
    text: checked_text(entry.text),
    logged_on: entry.logged_on,
    note: entry.note,
    author_id: tx.user_id,
    saved_at: tx.now,
  }

  state.check_has_come(remark.logged_on, tx, field: "logged_on")
  id = tx.new_id()
  db.remarks.insert(id, remark)
  id
}

fn checked_text(typed: Str) -> RemarkText {
  RemarkText.of(shorthand.tidy(typed)) else fail calls.invalid(shorthand.remark_hint, field: "text")
}
