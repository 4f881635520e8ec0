// The ways to change a saved remark or a code. They keep the locks, the counts and the history.
part of state

// Corrects or deletes a remark.
pub fn State.set_remark(edit self, id: Str, remark: Remark?) {
  if @remarks.get(id) is some(was) { @save_locks([was]) }
  if remark is some(kept) { @remarks.put(id, kept) } else { @remarks.remove(id) }
}

// Settles or reopens a remark, which makes no difference to the codes that it relies on.
pub fn State.set_settlement(edit self, id: Str, settlement: Settlement?) {
  saved = @remarks.get(id) else panic("it's in the log")
  @remarks.put(id, Remark { ..saved, settlement, settling_count: saved.settling_count + 1 })
}

// Adds, changes or removes a code, and records that in its history.
pub fn State.set_code(edit self, tx: saved_state.Tx, letters: Letters, code: Code?) {
  @replace_code(letters, code)
  @history.insert((letters, @history.count_under(letters)), Revision {
    code,
    by_id: tx.user_id,
    at: tx.now,
  })
}

fn State.replace_code(edit self, letters: Letters, code: Code?) {
  claim identical(self, State { ..old self, codes: @codes, saved_locks: @saved_locks })
  claim @codes.row(letters) == code and @codes.differs_only_at(old @codes, letters)
  claim every other: Letters {
    if (old self).has_saved_lock(other) { @has_saved_lock(other) }
  }

  claim every other: Letters {
    if (old self).is_locked(other) { @is_locked(other) }
  }

  spec cuts_nothing_off = every (_, it) in (old @remarks).entries() {
    if relies_by_table(old @codes, it, letters) {
      code is some(kept) and kept.is_used_on(it.logged_on)
    }
  }

  claim if cuts_nothing_off and (old self).has_sound_settlements() { @has_sound_settlements() }

  spec before = @codes
  was = @codes.get(letters)

  // A new code may explain a remark, which then only relies on the codes in its splits.
  @save_locks(@remarks.all().values().filter(it => is_touched(it, letters, was, code)))
  if code is some(kept) { @codes.put(letters, kept) } else { @codes.remove(letters) }
  proof untouched_remarks_rely_as_before(before, @codes, letters)
  proof remarks_not_cut_off_stay_sound(before, @codes, letters)
}
