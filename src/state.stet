// What the server saves, and the rules that it follows. Rows are held in memory, and each change is
// synced to a log on disk before the reply is sent.
part lock_proofs
part settlement_proofs

import time { Date }
import server/saved_state
import server/store
import ../share/book { Book, Code, Meaning, Topic }
import ../share/reading { Reading, Verdict, is_reading, is_settled_as, is_verdict }
import ../share/shorthand { Letters, RemarkText }
import ../share/splits { Line }
import ./reliance { codes_relied_on, is_relied_on, relies_on }
import ./roles { Role }
import ./rules

// A form shows the message that follows each `where`.
pub type UserName = Text
  where not it.is_blank() and it.char_count() <= 100, "Enter a name of up to 100 characters."

pub type Note = Text where it.char_count() <= 200, "Keep this to 200 characters."

// A remark's splits aren't saved. They're worked out from the code book, so they're never out of
// date.
pub data Remark {
  text: RemarkText,
  logged_on: Date,
  note: Note,
  author_id: Text,
  saved_at: Moment,
  last_correction: Correction? = none,
  settlement: Settlement? = none,
  rewrite_count: Int = 0,   // how often its letters or its date have been corrected
  settling_count: Int = 0,  // how often it has been settled or reopened
}

pub data Correction { by_id: Text, at: Moment }

// `codes` is the split that was meant.
pub data Settlement { codes: List<Text>, reason: Note, by_id: Text, at: Moment }

pub fn Remark.line(self, book: Book) -> Line {
  claim result.book == book and result.day == @logged_on and result.text == @text

  Line { book, day: @logged_on, text: @text }
}

pub fn Remark.verdict(self, book: Book) -> Verdict {
  claim (result is :settled) == (@settlement is not none)
  claim result is :settled or is_verdict(@line(book), result)

  if @settlement is none { reading.verdict_of(@line(book)) } else { :settled }
}

// Whether it's a true reading, which is the chosen one if the remark is settled.
pub spec fn Remark.reads_as(self, book: Book, shown: Reading) -> Bool {
  is_reading(@line(book), shown)
    and if @settlement is some(it) {
      is_settled_as(shown, it.codes)
    } else {
      shown is not :settled(_, _)
    }
}

pub fn Remark.read(self, book: Book) -> Reading {
  claim @reads_as(book, result)

  settlement = @settlement else return reading.read(@line(book))
  reading.settle(@line(book), settlement.codes) else panic("it's one of several splits")
}

// What a code became at one change. It's none once the code has been removed.
pub data Revision { code: Code?, by_id: Text, at: Moment }

pub data Proposal {
  letters: Letters,
  meaning: Meaning,
  topic: Topic,
  reason: Note,
  author_id: Text,
  proposed_at: Moment,
  outcome: Outcome? = none,  // It has none while it waits for the chief.
}

pub type Ending = approved | declined | withdrawn
pub data Outcome { ending: Ending, reply: Note, by_id: Text, at: Moment }

// Everyone at the station may see all of these rows, so none is private.
pub type State {
  // By user id. Show these to others, and not email addresses.
  pub names: store.Table<Text, UserName> = store.Table(),
  // The id of the chief who last invited each member, by that member's id.
  pub inviters: store.Table<Text, Text> = store.Table(),
  pub remarks: store.Table<Text, Remark> = store.Table(),  // by id
  pub codes: store.Table<Letters, Code> = store.Table(),
  pub history: store.Table<(Letters, Int), Revision> = store.Table(),  // numbered from 0
  pub proposals: store.Table<Text, Proposal> = store.Table(),          // by id
  // A code is put here by any change that could end a remark's reliance on it. Until then the log
  // itself shows that, so ask `reliance_on`.
  pub once_relied_on: store.Table<Letters, ()> = store.Table(),
}

pub State is store.Tables

pub fn State.book(self) -> Book {
  claim every letters: Letters { result.codes.get(letters) == @codes.row(letters) }

  Book { codes: @codes.all().to_map() }
}

// The date of the latest saved remark that relies on this code, or none if there's no such remark.
pub fn State.last_reliance(self, letters: Letters) -> Date? {
  claim every remark in @remarks.all().values() {
    if relies_on(remark.line(@book()), letters) { result is some(day) and remark.logged_on <= day }
  }

  claim if result is some(day) {
    any remark in @remarks.all().values() {
      remark.logged_on == day and relies_on(remark.line(@book()), letters)
    }
  }

  claim (result is not none) == any (_, it) in @remarks.entries() { needs(@codes, it, letters) }
  claim every (_, it) in @remarks.entries() {
    if needs(@codes, it, letters) { result is some(day) and it.logged_on <= day }
  }

  book = @book()
  prove every (_, it) in @remarks.entries() {
    needs(@codes, it, letters) == is_relied_on(it.line(book), letters)
  } by {
    agrees_with_line(@codes, it, it.line(book), letters)
  }

  relying = @remarks.all().values().filter(remark => relies_on(remark.line(book), letters))
  relying.map(remark => remark.logged_on).max()
}

// A code's meaning is locked for good unless it's `unused`. `latest` is the latest log date of a
// remark that relies on it.
pub type Reliance = unused | ended | current(latest: Date)

pub fn State.reliance_on(self, letters: Letters) -> Reliance {
  claim (result is :unused) == (not @is_locked(letters))

  if @last_reliance(letters) is some(day) { return :current(day) }
  if @once_relied_on.has(letters) { :ended } else { :unused }
}

// Call this before a change to these remarks, or to how they're split.
fn State.keep_locks(edit self, remarks: [Remark]) {
  claim identical(self, State { ..old self, once_relied_on: @once_relied_on })
  claim every letters: Letters {
    if (old self).is_noted(letters) or any it in remarks { needs(@codes, it, letters) } {
      @is_noted(letters)
    }
  }

  for letters in @relied_on_by(remarks) { @once_relied_on.put(letters, ()) }
}

fn State.relied_on_by(self, remarks: [Remark]) -> List<Letters> {
  claim every letters: Letters {
    every it in remarks {
      if needs(@codes, it, letters) { result.has(letters) }
    }
  }

  book = @book()
  var found = Set<Text>()
  for done, remark in remarks {
    invariant every letters: Letters {
      every it in remarks[..done] {
        if needs(@codes, it, letters) { found.has(letters) }
      }
    }

    line = remark.line(book)
    prove every letters: Letters {
      needs(@codes, remark, letters) == is_relied_on(line, letters)
    } by {
      agrees_with_line(@codes, remark, line, letters)
    }

    found.add_all(codes_relied_on(line))
  }

  book.codes.keys().filter(letters => found.has(letters))
}

// Corrects or deletes a remark.
pub fn State.set_remark(edit self, id: Str, remark: Remark?) {
  if @remarks.get(id) is some(was) { @keep_locks([was]) }
  if remark is some(kept) { @remarks.put(id, kept) } else { @remarks.remove(id) }
}

// Settles or reopens a remark, which makes no difference to the codes that it relies on.
pub fn State.set_settlement(edit self, id: Str, settlement: Settlement?) {
  saved = @remarks.get(id) else panic("it's in the log")
  @remarks.put(id, Remark { ..saved, settlement, settling_count: saved.settling_count + 1 })
}

// Adds, changes or removes a code, and records that in its history.
pub fn State.set_code(edit self, tx: saved_state.Tx, letters: Letters, code: Code?) {
  @replace_code(letters, code)
  @history.insert((letters, @history.count_under(letters)), Revision {
    code,
    by_id: tx.user_id,
    at: tx.now,
  })
}

fn State.replace_code(edit self, letters: Letters, code: Code?) {
  claim identical(self, State { ..old self, codes: @codes, once_relied_on: @once_relied_on })
  claim @codes.row(letters) == code and @codes.differs_only_at(old @codes, letters)
  claim every other: Letters {
    if (old self).is_noted(other) { @is_noted(other) }
  }

  claim every other: Letters {
    if (old self).is_locked(other) { @is_locked(other) }
  }

  spec cuts_nothing_off = every (_, it) in (old @remarks).entries() {
    if needs(old @codes, it, letters) { code is some(kept) and kept.is_used_on(it.logged_on) }
  }

  claim if cuts_nothing_off and (old self).has_sound_settlements() { @has_sound_settlements() }

  // A new code may explain a remark, which then only relies on the codes in its splits.
  spec before = @codes
  was = @codes.get(letters)
  @keep_locks(@remarks.all().values().filter(it => is_touched(it, letters, was, code)))
  if code is some(kept) { @codes.put(letters, kept) } else { @codes.remove(letters) }

  prove every (_, it) in @remarks.entries() {
    every other: Letters {
      if needs(before, it, other) { @is_noted(other) or needs(@codes, it, other) }
    }
  } by {
    if not is_touched(it, letters, was, code) { is_undisturbed(before, @codes, letters, it, other) }
  }

  prove every (_, it) in @remarks.entries() {
    if cuts_nothing_off and is_sound(before, it) { is_sound(@codes, it) }
  } by {
    if cuts_nothing_off { stays_sound(before, @codes, letters, it) }
  }
}

// Whether the remark has these letters, and would gain or lose them as a code by this change.
fn is_touched(remark: Remark, letters: Letters, was: Code?, now: Code?) -> Bool {
  day = remark.logged_on
  (was?.is_used_on(day) else false) != (now?.is_used_on(day) else false)
    and remark.text.contains(letters)
}

pub const database = saved_state.Database<State>.new()

pub State is saved_state.Stored {
  keeps_members = true
  keeps_jobs = true
  staff_role = Role.chief.rank()  // The lowest rank for an export that takes `Staff`.

  // This runs after every change, whichever mutation, job or sign-up made it. If a rule is broken,
  // nothing is saved. `stet prove` shows that no mutation can break one with a `proved require`.
  fn rules(before: State, after: State, edit tx: saved_state.Tx) {
    // A new table won't compile until it's listed here.
    State {
      names: _,
      inviters: _,
      remarks: _,
      codes: _,
      history: _,
      proposals: _,
      once_relied_on: _,
    } = after

    kept_names = tx.keeps_rule(
      "only the chief can set someone else's name",
      rules.names_are_own(before, after, tx),
    )
    proved require kept_names

    kept_authors = tx.keeps_rule(
      "nobody saves a remark or proposes a code in someone else's name",
      rules.authors_are_true(before, after, tx),
    )
    proved require kept_authors

    kept_remarks = tx.keeps_rule(
      "only its author or the chief corrects, settles, reopens or deletes a remark",
      rules.corrections_are_allowed(before, after, tx),
    )
    proved require kept_remarks

    kept_corrections = tx.keeps_rule(
      "a corrected remark says who last corrected it, and when",
      rules.corrections_are_signed(before, after, tx),
    )
    proved require kept_corrections

    kept_dates = tx.keeps_rule(
      "no remark's date or code's last day is after today",
      rules.dates_have_come(before, after, tx),
    )
    proved require kept_dates

    kept_settlers = tx.keeps_rule(
      "a settlement says who made it, and when",
      rules.settlements_are_signed(before, after, tx),
    )
    proved require kept_settlers

    kept_rewrites = tx.keeps_rule(
      "correcting a remark's letters or date ends its settlement",
      rules.rewrites_end_settlements(before, after),
    )
    proved require kept_rewrites

    kept_settlements = tx.keeps_rule(
      "no change to the code book alters or ends a settlement",
      rules.book_leaves_settlements(before, after),
    )
    proved require kept_settlements

    tx.guard_rule(
      "a settled remark has at least two splits, and its chosen reading is one of them",
      rules.settlements_fit(before, after),
    )

    kept_endings = tx.keeps_rule(
      "only the chief decides on a proposal, and only its author withdraws it",
      rules.endings_are_allowed(before, after, tx),
    )
    proved require kept_endings

    kept_proposals = tx.keeps_rule(
      "nobody changes what a proposal says, and a decision is final",
      rules.proposals_only_end(before, after),
    )
    proved require kept_proposals

    kept_book = tx.keeps_rule(
      "only the chief changes the code book",
      rules.only_chief_changes_codes(before, after, tx),
    )
    proved require kept_book

    kept_approvals = tx.keeps_rule(
      "a code only gets into the book as it was proposed and approved",
      rules.new_codes_are_approved(before, after),
    )
    proved require kept_approvals

    kept_additions = tx.keeps_rule(
      "an approval puts its code in the book",
      rules.approvals_add_codes(before, after),
    )
    proved require kept_additions

    kept_rivals = tx.keeps_rule(
      "an approval never replaces a code that's in use, or changes what a retired one means",
      rules.approvals_replace_nothing(before, after),
    )
    proved require kept_rivals

    kept_meanings = tx.keeps_rule(
      "a code goes on meaning the same to every saved remark that relies on it",
      rules.meanings_are_kept(before, after),
    )
    proved require kept_meanings

    kept_splits = tx.keeps_rule(
      "a corrected last day gives no new split to a saved remark that had any",
      rules.last_days_add_no_splits(before, after),
    )
    proved require kept_splits

    kept_locks = tx.keeps_rule(
      "a code that a remark once relied on keeps its meaning for good",
      rules.past_meanings_are_kept(before, after),
    )
    proved require kept_locks

    // These are only proved, since testing them would take the whole log on every write.
    if not tx.skips_proof {
      proved require locks_hold(before, after)
      proved require if before.has_sound_settlements() { after.has_sound_settlements() }
    }

    kept_history = tx.keeps_rule(
      "a code's history has each change to it and nothing else, and nobody can rewrite it",
      rules.history_is_true(before, after, tx),
    )
    proved require kept_history
  }
}
