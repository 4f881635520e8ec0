// What the server saves, and the rules that it follows. Rows are held in memory, and each change is
// synced to a log on disk before the reply is sent.
import time { Date }
import server/members
import server/saved_state
import server/store
import ../share/book { Book, Code, Meaning, Topic }
import ../share/shorthand { Letters, RemarkText }
import ./roles { Role }
import ./rules

// A form shows the message that follows each `where`.
pub type UserName = Text
  where not it.is_blank() and it.char_count() <= 100, "Enter a name of up to 100 characters."

pub type Note = Text where it.char_count() <= 200, "Keep this to 200 characters."

// How a remark reads isn't saved. It's worked out from the code book, so it's never out of date.
pub data Remark { text: RemarkText, logged_on: Date, note: Note, author_id: Text, saved_at: Moment }

pub data Proposal {
  letters: Letters,
  meaning: Meaning,
  topic: Topic,
  reason: Note,
  author_id: Text,
  proposed_at: Moment,
  outcome: Outcome? = none,  // It has none while it waits for the chief.
}

pub type Ending = approved | declined | withdrawn
pub data Outcome { ending: Ending, reply: Note, by_id: Text, at: Moment }

// Everyone at the station may see all of these rows, so none is private.
pub type State {
  // By user id. Show these to others, and not email addresses.
  pub names: store.Table<Text, UserName> = store.Table(),
  pub remarks: store.Table<Text, Remark> = store.Table(),  // by id
  pub codes: store.Table<Letters, Code> = store.Table(),
  pub proposals: store.Table<Text, Proposal> = store.Table(),  // by id
}

pub State is store.Tables

pub fn State.book(self) -> Book { Book { codes: @codes.all().to_map() } }

pub const database = saved_state.Database<State>.new()

// Users sign in with an email address that they've shown is theirs. Their session is in a cookie.
pub const store_options: saved_state.Options = saved_state.Options {
  members: members.Options {
    token_transport: :cookie,
    names: :confirmed_emails,
    // So that a chief who leaves can be removed by another.
    top_role: Role.chief.rank(),
  },
}

pub State is saved_state.Stored {
  keeps_members = true
  keeps_jobs = true
  staff_role = Role.chief.rank()  // The lowest rank for an export that takes `Staff`.

  // This runs after every change, whichever mutation, job or sign-up made it. If a rule is broken,
  // nothing is saved. `stet prove` shows that no mutation can break one with a `proved require`.
  fn rules(before: State, after: State, edit tx: saved_state.Tx) {
    // A new table won't compile until it's listed here.
    State { names: _, remarks: _, codes: _, proposals: _ } = after

    tx.guard_rule(
      "only the chief can set someone else's name",
      rules.names_are_own(before, after, tx),
    )

    kept_authors = tx.keeps_rule(
      "nobody saves a remark or proposes a code in someone else's name",
      rules.authors_are_true(before, after, tx),
    )
    proved require kept_authors

    kept_dates =
      tx.keeps_rule("no remark is dated after today", rules.dates_have_come(before, after, tx))
    proved require kept_dates

    kept_endings = tx.keeps_rule(
      "only the chief decides on a proposal, and only its author withdraws it",
      rules.endings_are_allowed(before, after, tx),
    )
    proved require kept_endings

    kept_proposals = tx.keeps_rule(
      "nobody changes what a proposal says, and a decision is final",
      rules.proposals_only_end(before, after),
    )
    proved require kept_proposals

    kept_book = tx.keeps_rule(
      "only the chief changes the code book",
      rules.only_chief_changes_codes(before, after, tx),
    )
    proved require kept_book

    kept_approvals = tx.keeps_rule(
      "a code only gets into the book as it was proposed and approved",
      rules.new_codes_are_approved(before, after),
    )
    proved require kept_approvals
  }
}
