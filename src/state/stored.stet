// The rules that every change to the tables has to pass. src/rules.stet says what each tests.
part of state

import ../roles { Role }
import ../rules

pub State is saved_state.Stored {
  keeps_members = true
  keeps_jobs = true
  staff_role = Role.chief.rank()  // The lowest rank for an export that takes `Staff`.

  // This runs after every change, whichever mutation, job or sign-up made it. If a rule is broken,
  // nothing is saved. `stet prove` shows that no mutation can break one with a `proved require`.
  fn rules(before: State, after: State, edit tx: saved_state.Tx) {
    // A new table won't compile until it's listed here.
    State {
      names: _,
      inviters: _,
      remarks: _,
      codes: _,
      history: _,
      proposals: _,
      saved_locks: _,
    } = after

    names_are_own = tx.keeps_rule(
      "only the chief can set someone else's name",
      rules.names_are_own(before, after, tx),
    )
    proved require names_are_own

    authors_are_true = tx.keeps_rule(
      "nobody saves a remark or proposes a code in someone else's name",
      rules.authors_are_true(before, after, tx),
    )
    proved require authors_are_true

    corrections_are_allowed = tx.keeps_rule(
      "only its author or the chief corrects, settles, reopens or deletes a remark",
      rules.corrections_are_allowed(before, after, tx),
    )
    proved require corrections_are_allowed

    corrections_are_signed = tx.keeps_rule(
      "a corrected remark says who last corrected it, and when",
      rules.corrections_are_signed(before, after, tx),
    )
    proved require corrections_are_signed

    dates_have_come = tx.keeps_rule(
      "no remark's date or code's last day is after today",
      rules.dates_have_come(before, after, tx),
    )
    proved require dates_have_come

    settlements_are_signed = tx.keeps_rule(
      "a settlement says who made it, and when",
      rules.settlements_are_signed(before, after, tx),
    )
    proved require settlements_are_signed

    rewrites_end_settlements = tx.keeps_rule(
      "correcting a remark's letters or date ends its settlement",
      rules.rewrites_end_settlements(before, after),
    )
    proved require rewrites_end_settlements

    book_leaves_settlements = tx.keeps_rule(
      "no change to the code book alters or ends a settlement",
      rules.book_leaves_settlements(before, after),
    )
    proved require book_leaves_settlements

    tx.guard_rule(
      "a settled remark has at least two splits, and its chosen reading is one of them",
      rules.settlements_fit(before, after),
    )

    endings_are_allowed = tx.keeps_rule(
      "only the chief decides on a proposal, and only its author withdraws it",
      rules.endings_are_allowed(before, after, tx),
    )
    proved require endings_are_allowed

    proposals_only_end = tx.keeps_rule(
      "nobody changes what a proposal says, and a decision is final",
      rules.proposals_only_end(before, after),
    )
    proved require proposals_only_end

    only_chief_changes_codes = tx.keeps_rule(
      "only the chief changes the code book",
      rules.only_chief_changes_codes(before, after, tx),
    )
    proved require only_chief_changes_codes

    new_codes_are_approved = tx.keeps_rule(
      "a code only gets into the book as it was proposed and approved",
      rules.new_codes_are_approved(before, after),
    )
    proved require new_codes_are_approved

    approvals_add_codes = tx.keeps_rule(
      "an approval puts its code in the book",
      rules.approvals_add_codes(before, after),
    )
    proved require approvals_add_codes

    approvals_replace_nothing = tx.keeps_rule(
      "an approval never replaces a code that's in use, or changes what a retired one means",
      rules.approvals_replace_nothing(before, after),
    )
    proved require approvals_replace_nothing

    meanings_are_kept = tx.keeps_rule(
      "a code goes on meaning the same to every saved remark that relies on it",
      rules.meanings_are_kept(before, after),
    )
    proved require meanings_are_kept

    last_days_only_reach_unexplained = tx.keeps_rule(
      "a corrected last day gives no new split to a saved remark that had any",
      rules.last_days_only_reach_unexplained(before, after),
    )
    proved require last_days_only_reach_unexplained

    past_meanings_are_kept = tx.keeps_rule(
      "a code that a remark once relied on keeps its meaning for good",
      rules.past_meanings_are_kept(before, after),
    )
    proved require past_meanings_are_kept

    // These are only proved, since testing them would take the whole log on every write.
    if not tx.skips_proof {
      proved require locks_hold(before, after)
      proved require if before.has_sound_settlements() { after.has_sound_settlements() }
    }

    history_is_true = tx.keeps_rule(
      "a code's history has each change to it and nothing else, and nobody can rewrite it",
      rules.history_is_true(before, after, tx),
    )
    proved require history_is_true
  }
}
