// What the server saves. Rows are held in memory, and each change is synced to a log on disk before
// the reply is sent. The parts in state/ read these rows, change them and keep their rules.
part state/changes
part state/lock_proofs
part state/locks
part state/readings
part state/settlement_proofs
part state/stored

import time { Date }
import server/saved_state
import server/store
import ../share/book { Book, Code, Meaning, Topic }
import ../share/shorthand { Letters, RemarkText }

// A form shows the message that follows each `where`.
pub type UserName = Text
  where not it.is_blank() and it.char_count() <= 100, "Enter a name of up to 100 characters."

pub type Note = Text where it.char_count() <= 200, "Keep this to 200 characters."

// A remark's splits aren't saved. They're worked out from the code book, so they're never out of
// date.
pub data Remark {
  text: RemarkText,
  logged_on: Date,
  note: Note,
  author_id: Text,
  saved_at: Moment,
  last_correction: Correction? = none,
  settlement: Settlement? = none,
  rewrite_count: Int = 0,   // how often its letters or its date have been corrected
  settling_count: Int = 0,  // how often it has been settled or reopened
}

pub data Correction { by_id: Text, at: Moment }

// `codes` is the split that was meant.
pub data Settlement { codes: List<Text>, reason: Note, by_id: Text, at: Moment }

// What a code became at one change. It's none once the code has been removed.
pub data Revision { code: Code?, by_id: Text, at: Moment }

pub data Proposal {
  letters: Letters,
  meaning: Meaning,
  topic: Topic,
  reason: Note,
  author_id: Text,
  proposed_at: Moment,
  outcome: Outcome? = none,  // It has none while it waits for the chief.
}

pub type Ending = approved | declined | withdrawn
pub data Outcome { ending: Ending, reply: Note, by_id: Text, at: Moment }

// Everyone at the station may see all of these rows, so none is private.
pub type State {
  // By user id. Show these to others, and not email addresses.
  pub names: store.Table<Text, UserName> = store.Table(),
  // The id of the chief who last invited each member, by that member's id.
  pub inviters: store.Table<Text, Text> = store.Table(),
  pub remarks: store.Table<Text, Remark> = store.Table(),  // by id
  pub codes: store.Table<Letters, Code> = store.Table(),
  pub history: store.Table<(Letters, Int), Revision> = store.Table(),  // numbered from 0
  pub proposals: store.Table<Text, Proposal> = store.Table(),          // by id
  // A code is also locked while a remark relies on it, so ask `reliance_on` (state/locks.stet).
  pub saved_locks: store.Table<Letters, ()> = store.Table(),
}

// The table of locks is stored under the name that it had when it was first saved.
pub State is store.Tables { saved_locks as "once_relied_on" }

pub fn State.book(self) -> Book {
  claim every letters: Letters { result.codes.get(letters) == @codes.row(letters) }

  Book { codes: @codes.all().to_map() }
}

pub const database = saved_state.Database<State>.new()
