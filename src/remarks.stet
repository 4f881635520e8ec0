// Saving, correcting and deleting remarks.
import calls { Edit, Seen }
import time { Date }
import server/backend { Tx }
import ./access
import ./input
import ./settlements { Choice }
import ./state { Correction, Note, Remark, State }

// A remark as someone typed it.
pub data Entry { text: Text, logged_on: Date, note: Note = "" }

pub fn Entry.new(saved: Remark) -> Entry {
  Entry { text: saved.text, logged_on: saved.logged_on, note: saved.note }
}

// A remark as someone saw it when they chose to delete it.
pub data SavedEntry { id: Text, entry: Entry }

// A new remark, with the reading that its author chose at the desk, if they did.
pub data NewEntry { text: Text, logged_on: Date, note: Note = "", choice: Choice? = none }

// Returns the new remark's id.
export mutation save(edit db: State, edit tx: Tx, entry: NewEntry) -> Text {
  var remark = Remark {
    text: input.remark_text(entry.text),
    logged_on: entry.logged_on,
    note: entry.note,
    author_id: tx.user_id,
    saved_at: tx.now,
  }

  input.check_has_come(remark.logged_on, tx, field: "logged_on")
  if entry.choice is some(choice) {
    remark.settlement = settlements.checked(remark.line(db.book()), choice, tx)
  }

  id = tx.new_id()
  db.remarks.insert(id, remark)
  id
}

// `was_warned` is whether the form said that new letters or a new date would end its settlement.
export mutation correct(
  edit db: State,
  edit tx: Tx,
  id: Text,
  change: Edit<Entry>,
  was_warned: Bool = false,
) -> Entry {
  saved = access.remark_to_change(db, tx, id)
  typed = change.over(Entry(saved))
  var corrected = Remark {
    ..saved,
    text: input.remark_text(typed.text),
    logged_on: typed.logged_on,
    note: typed.note,
    last_correction: Correction { by_id: tx.user_id, at: tx.now },
  }

  input.check_has_come(corrected.logged_on, tx, field: "logged_on")
  if corrected.text != saved.text or corrected.logged_on != saved.logged_on {
    if saved.settlement is not none and not was_warned {
      fail calls.invalid(
        "It has just been settled, and this would end that. Save again to go ahead."
      )
    }

    corrected.settlement = none
    corrected.rewrite_count += 1
  }

  if Entry(corrected) != Entry(saved) { db.set_remark(id, corrected) }
  Entry(corrected)
}

export mutation delete(edit db: State, edit tx: Tx, seen: Seen<SavedEntry>) {
  id = seen.value.id
  saved = access.remark_to_change(db, tx, id)
  seen.check_unchanged(SavedEntry { id, entry: Entry(saved) })
  db.set_remark(id, none)
}
