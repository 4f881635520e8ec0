// What each rule in `State.rules` tests. They compare the State before a change with the one after.
import time
import server/saved_state { Tx }
import ../share/book { Code }
import ./reach
import ./roles { Role }
import ./state { Correction, Proposal, Remark, Revision, State }

fn is_chief(tx: Tx) -> Bool { tx.role >= Role.chief.rank() }

pub fn names_are_own(before: State, after: State, tx: Tx) -> Bool {
  after.names.all_changes(before.names, (id, _, _) => id == tx.user_id or is_chief(tx))
}

pub fn authors_are_true(before: State, after: State, tx: Tx) -> Bool {
  after.remarks.all_new_values(before.remarks, it => it.author_id, id => id == tx.user_id)
    and after.proposals.all_new_values(before.proposals, it => it.author_id, id => id == tx.user_id)
}

// ## Remarks

pub fn corrections_are_allowed(before: State, after: State, tx: Tx) -> Bool {
  after.remarks.all_changes(before.remarks, (_, old_remark, new_remark) => {
    was = old_remark else return true
    keeps_author = new_remark is none or new_remark?.author_id == was.author_id
    keeps_author and (was.author_id == tx.user_id or is_chief(tx))
  })
}

// So a new remark names no corrector, and nobody can put their name to one without changing it.
// Settling or reopening it doesn't count.
pub fn corrections_are_signed(before: State, after: State, tx: Tx) -> Bool {
  after.remarks.all_changes(before.remarks, (_, old_remark, new_remark) => {
    now = new_remark else return true
    was = old_remark else return now.last_correction is none
    if as_written(now) == as_written(was) { return now.last_correction == was.last_correction }
    now.last_correction == Correction { by_id: tx.user_id, at: tx.now }
  })
}

fn as_written(remark: Remark) -> Remark {
  Remark { ..remark, last_correction: none, settlement: none, rewrite_count: 0, settling_count: 0 }
}

pub fn dates_have_come(before: State, after: State, tx: Tx) -> Bool {
  today = time.date(tx.now)
  after.remarks.all_new_values(before.remarks, it => it.logged_on, day => day <= today)
    and after.codes.all_new_values(
      before.codes,
      it => it.last_day,
      day => (day else today) <= today,
    )
}

// ## Settlements

pub fn settlements_are_signed(before: State, after: State, tx: Tx) -> Bool {
  after.remarks.all_new_values(
    before.remarks,
    it => it.settlement,
    settlement => {
      it = settlement else return true
      it.by_id == tx.user_id and it.at == tx.now
    },
  )
}

pub fn rewrites_end_settlements(before: State, after: State) -> Bool {
  after.remarks.all_changes(before.remarks, (_, old_remark, new_remark) => {
    (some(was), some(now)) = (old_remark, new_remark) else return true
    now.settlement is none or (now.text == was.text and now.logged_on == was.logged_on)
  })
}

pub fn book_leaves_settlements(before: State, after: State) -> Bool {
  after.codes.all_changes(before.codes, (_, _, _) => false)
    or after.remarks.all_changes(before.remarks, (_, was, now) => {
      was?.settlement is none or now?.settlement == was?.settlement
    })
}

// This only looks at the remarks that changed. `meanings_are_kept` leaves the others their splits.
pub fn settlements_fit(before: State, after: State) -> Bool {
  if after.remarks.all_changes(before.remarks, (_, _, now) => now?.settlement is none) {
    return true
  }

  book = after.book()
  after.remarks.all_changes(before.remarks, (_, _, changed) => {
    remark = changed else return true
    settlement = remark.settlement else return true
    remark.line(book).rival_of(settlement.codes) is not none
  })
}

// ## Proposals

pub fn endings_are_allowed(before: State, after: State, tx: Tx) -> Bool {
  after.proposals.all_changes(before.proposals, (_, _, changed) => {
    proposal = changed else return true
    outcome = proposal.outcome else return true
    outcome.by_id == tx.user_id
      and if outcome.ending is :withdrawn { proposal.author_id == tx.user_id } else { is_chief(tx) }
  })
}

pub fn proposals_only_end(before: State, after: State) -> Bool {
  after.proposals.all_changes(before.proposals, (_, old_proposal, new_proposal) => {
    was = old_proposal else return true
    was.outcome is none and new_proposal is some(now) and Proposal { ..now, outcome: none } == was
  })
}

// ## The code book

pub fn only_chief_changes_codes(before: State, after: State, tx: Tx) -> Bool {
  after.codes.all_changes(before.codes, (_, _, _) => is_chief(tx))
}

// Bringing back a retired code counts as adding it, and correcting its last day doesn't.
pub fn new_codes_are_approved(before: State, after: State) -> Bool {
  after.codes.all_changes(before.codes, (letters, old_code, new_code) => {
    code = new_code else return true
    was_there = old_code is some(was) and (was.last_day is none or code.last_day is not none)
    was_there or approves(before, after, letters, code.meaning)
  })
}

// Whether this change approves a proposal of these letters with this meaning.
fn approves(before: State, after: State, letters: Str, meaning: Str) -> Bool {
  not all_approvals(before, after, it => it.letters != letters or it.meaning != meaning)
}

pub fn approvals_add_codes(before: State, after: State) -> Bool {
  all_approvals(before, after, it => {
    after.codes.get(it.letters) == Code { meaning: it.meaning, topic: it.topic, last_day: none }
  })
}

pub fn approvals_replace_nothing(before: State, after: State) -> Bool {
  all_approvals(before, after, it => {
    was = before.codes.get(it.letters) else return true
    was.last_day is not none and was.meaning == it.meaning
  })
}

// Whether `rule` is true of each proposal that this change approves.
fn all_approvals(before: State, after: State, rule: fn(Proposal) -> Bool) -> Bool {
  after.proposals.all_changes(before.proposals, (_, _, changed) => {
    proposal = changed else return true
    proposal.outcome?.ending != :approved or rule(proposal)
  })
}

// So such a code can't be reworded, removed, or retired from before that remark's day.
pub fn meanings_are_kept(before: State, after: State) -> Bool {
  after.codes.all_changes(before.codes, (letters, old_code, new_code) => {
    was = old_code else return true
    needed = before.last_reliance(letters) else return true
    new_code is some(code) and code.meaning == was.meaning and code.is_used_on(needed)
  })
}

// A later last day may give an unexplained remark its first splits. Any other remark only gains a
// split by an approval.
pub fn last_days_only_reach_unexplained(before: State, after: State) -> Bool {
  after.codes.all_changes(before.codes, (letters, old_code, new_code) => {
    (some(was), some(now)) = (old_code?.last_day, new_code?.last_day) else return true
    now <= was or reach.reached_remarks(before, letters, now).all(it => it.before is :unexplained)
  })
}

pub fn past_meanings_are_kept(before: State, after: State) -> Bool {
  after.saved_locks.all_old_rows(before.saved_locks, _ => false)
    and after.codes.all_changes(before.codes, (letters, old_code, new_code) => {
      was = old_code else return true
      not before.saved_locks.has(letters) or new_code?.meaning == was.meaning
    })
}

pub fn history_is_true(before: State, after: State, tx: Tx) -> Bool {
  after.history.all_old_rows(before.history, _ => false)
    and after.codes.all_changes(before.codes, (letters, _, code) => {
      next = (copy letters, before.history.count_under(letters))
      after.history.get(next) == Revision { code, by_id: tx.user_id, at: tx.now }
    })
    // Those are the only new lines.
    and after.history.all_changes(before.history, ((letters, number), _, _) => {
      after.codes.get(letters) != before.codes.get(letters)
        and number == before.history.count_under(letters)
    })
}
