// The rules that every change to the tables has to pass. src/rules.stet says what each tests.
part of state

import ../roles { Role }
import ../rules

pub State is saved_state.Stored {
  keeps_members = true
  keeps_jobs = true
  staff_role = Role.chief.rank()  // The lowest rank for an export that takes `Staff`.

  // This runs after every change, whichever mutation, job or sign-up made it. If a rule is broken,
  // nothing is saved. `stet prove` shows that no mutation can break one with a `proved require`.
  fn rules(before: State, after: State, edit tx: saved_state.Tx) {
    // A new table won't compile until it's listed here.
    State {
      names: _,
      inviters: _,
      remarks: _,
      codes: _,
      history: _,
      proposals: _,
      once_relied_on: _,
    } = after

    kept_names = tx.keeps_rule(
      "only the chief can set someone else's name",
      rules.names_are_own(before, after, tx),
    )
    proved require kept_names

    kept_authors = tx.keeps_rule(
      "nobody saves a remark or proposes a code in someone else's name",
      rules.authors_are_true(before, after, tx),
    )
    proved require kept_authors

    kept_remarks = tx.keeps_rule(
      "only its author or the chief corrects, settles, reopens or deletes a remark",
      rules.corrections_are_allowed(before, after, tx),
    )
    proved require kept_remarks

    kept_corrections = tx.keeps_rule(
      "a corrected remark says who last corrected it, and when",
      rules.corrections_are_signed(before, after, tx),
    )
    proved require kept_corrections

    kept_dates = tx.keeps_rule(
      "no remark's date or code's last day is after today",
      rules.dates_have_come(before, after, tx),
    )
    proved require kept_dates

    kept_settlers = tx.keeps_rule(
      "a settlement says who made it, and when",
      rules.settlements_are_signed(before, after, tx),
    )
    proved require kept_settlers

    kept_rewrites = tx.keeps_rule(
      "correcting a remark's letters or date ends its settlement",
      rules.rewrites_end_settlements(before, after),
    )
    proved require kept_rewrites

    kept_settlements = tx.keeps_rule(
      "no change to the code book alters or ends a settlement",
      rules.book_leaves_settlements(before, after),
    )
    proved require kept_settlements

    tx.guard_rule(
      "a settled remark has at least two splits, and its chosen reading is one of them",
      rules.settlements_fit(before, after),
    )

    kept_endings = tx.keeps_rule(
      "only the chief decides on a proposal, and only its author withdraws it",
      rules.endings_are_allowed(before, after, tx),
    )
    proved require kept_endings

    kept_proposals = tx.keeps_rule(
      "nobody changes what a proposal says, and a decision is final",
      rules.proposals_only_end(before, after),
    )
    proved require kept_proposals

    kept_book = tx.keeps_rule(
      "only the chief changes the code book",
      rules.only_chief_changes_codes(before, after, tx),
    )
    proved require kept_book

    kept_approvals = tx.keeps_rule(
      "a code only gets into the book as it was proposed and approved",
      rules.new_codes_are_approved(before, after),
    )
    proved require kept_approvals

    kept_additions = tx.keeps_rule(
      "an approval puts its code in the book",
      rules.approvals_add_codes(before, after),
    )
    proved require kept_additions

    kept_rivals = tx.keeps_rule(
      "an approval never replaces a code that's in use, or changes what a retired one means",
      rules.approvals_replace_nothing(before, after),
    )
    proved require kept_rivals

    kept_meanings = tx.keeps_rule(
      "a code goes on meaning the same to every saved remark that relies on it",
      rules.meanings_are_kept(before, after),
    )
    proved require kept_meanings

    kept_splits = tx.keeps_rule(
      "a corrected last day gives no new split to a saved remark that had any",
      rules.last_days_add_no_splits(before, after),
    )
    proved require kept_splits

    kept_locks = tx.keeps_rule(
      "a code that a remark once relied on keeps its meaning for good",
      rules.past_meanings_are_kept(before, after),
    )
    proved require kept_locks

    // These are only proved, since testing them would take the whole log on every write.
    if not tx.skips_proof {
      proved require locks_hold(before, after)
      proved require if before.has_sound_settlements() { after.has_sound_settlements() }
    }

    kept_history = tx.keeps_rule(
      "a code's history has each change to it and nothing else, and nobody can rewrite it",
      rules.history_is_true(before, after, tx),
    )
    proved require kept_history
  }
}
