// What the server saves, and the rules that it follows. Rows are held in memory, and each change is
// synced to a log on disk before the reply is sent.
import time { Date }
import server/members
import server/saved_state
import server/store
import ../share/shorthand { RemarkText }
import ./roles { Role }

// A form shows the message that follows each `where`.
pub type UserName = Text
  where not it.is_blank() and it.char_count() <= 100, "Enter a name of up to 100 characters."

pub type Note = Text where it.char_count() <= 200, "Keep this to 200 characters."

// How a remark reads isn't saved. It's worked out from the code book, so it's never out of date.
pub data Remark { text: RemarkText, logged_on: Date, note: Note, author_id: Text, saved_at: Moment }

// Everyone at the station may see all of these rows, so none is private.
pub type State {
  // By user id. Show these to others, and not email addresses.
  pub names: store.Table<Text, UserName> = store.Table(),
  pub remarks: store.Table<Text, Remark> = store.Table(),  // by id
}

pub State is store.Tables

pub const database = saved_state.Database<State>.new()

// Users sign in with an email address that they've shown is theirs. Their session is in a cookie.
pub const store_options: saved_state.Options = saved_state.Options {
  members: members.Options {
    token_transport: :cookie,
    names: :confirmed_emails,
    // So that a chief who leaves can be removed by another.
    top_role: Role.chief.rank(),
  },
}

pub State is saved_state.Stored {
  keeps_members = true
  keeps_jobs = true
  staff_role = Role.chief.rank()  // The lowest rank for an export that takes `Staff`.

  // This runs after every change, whichever mutation, job or sign-up made it. If a rule is broken,
  // nothing is saved. `stet prove` shows that no mutation can break one that has a
  // `proved require`.
  fn rules(before: State, after: State, edit tx: saved_state.Tx) {
    State { names, remarks } = after
    is_chief = tx.role >= Role.chief.rank()

    only_own_name = names.all_changes(before.names, (member_id, _, _) => member_id == tx.user_id)
    tx.guard_rule("only the chief can set someone else's name", only_own_name or is_chief)

    is_author = remarks.all_new_values(before.remarks, it => it.author_id, id => id == tx.user_id)
    kept_authors = tx.keeps_rule("nobody saves a remark in someone else's name", is_author)
    proved require kept_authors

    today = time.date(tx.now)
    is_past = remarks.all_new_values(before.remarks, it => it.logged_on, day => day <= today)
    kept_dates = tx.keeps_rule("no remark is dated after today", is_past)
    proved require kept_dates
  }
}
