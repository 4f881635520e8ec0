// Who may do what. Everyone who has signed in may read everything, and the mutations ask these
// functions before they change it.
import calls
import server/backend { User }
import server/saved_state { Tx }
import ../share/book { Code }
import ../share/shorthand { Letters }
import ./roles { Role }
import ./state { Proposal, Remark, State }

pub fn is_chief(user: User) -> Bool { user.role >= Role.chief.rank() }

pub fn remark(db: State, id: Str) -> Remark {
  db.remarks.get(id)
    else fail calls.not_found("That remark isn't in the log. It may have been deleted.")
}

// That covers correcting, deleting, settling and reopening it.
pub fn may_change_remark(user_id: Str, rank: Int, saved: Remark) -> Bool {
  saved.author_id == user_id or rank >= Role.chief.rank()
}

pub fn remark_to_change(db: State, tx: Tx, id: Str) -> Remark {
  saved = remark(db, id)
  if not may_change_remark(tx.user_id, tx.role, saved) {
    fail calls.forbidden("Only whoever saved a remark, or the chief, can change it.")
  }

  saved
}

pub fn code(db: State, letters: Letters) -> Code {
  db.codes.get(letters) else fail calls.not_found("{letters} isn't in the code book.")
}

pub fn proposal(db: State, id: Str) -> Proposal {
  db.proposals.get(id) else fail calls.not_found("There's no such proposal.")
}

pub fn may_withdraw(user_id: Str, saved: Proposal) -> Bool { saved.author_id == user_id }

// Returns a proposal that can still be approved, declined or withdrawn.
pub fn waiting_proposal(db: State, id: Str) -> Proposal {
  saved = proposal(db, id)
  if saved.outcome is some(outcome) {
    fail calls.invalid("{saved.letters} has already been {outcome.ending.name}.")
  }

  saved
}

pub fn proposal_to_withdraw(db: State, user_id: Str, id: Str) -> Proposal {
  saved = waiting_proposal(db, id)
  if not may_withdraw(user_id, saved) {
    fail calls.forbidden("Only whoever proposed a code can withdraw it.")
  }

  saved
}
