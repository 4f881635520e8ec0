// The ways to change a saved remark or a code. They keep the locks, the counts and the history.
part of state

// Corrects or deletes a remark.
pub fn State.set_remark(edit self, id: Str, remark: Remark?) {
  if @remarks.get(id) is some(was) { @keep_locks([was]) }
  if remark is some(kept) { @remarks.put(id, kept) } else { @remarks.remove(id) }
}

// Settles or reopens a remark, which makes no difference to the codes that it relies on.
pub fn State.set_settlement(edit self, id: Str, settlement: Settlement?) {
  saved = @remarks.get(id) else panic("it's in the log")
  @remarks.put(id, Remark { ..saved, settlement, settling_count: saved.settling_count + 1 })
}

// Adds, changes or removes a code, and records that in its history.
pub fn State.set_code(edit self, tx: saved_state.Tx, letters: Letters, code: Code?) {
  @replace_code(letters, code)
  @history.insert((letters, @history.count_under(letters)), Revision {
    code,
    by_id: tx.user_id,
    at: tx.now,
  })
}

fn State.replace_code(edit self, letters: Letters, code: Code?) {
  claim identical(self, State { ..old self, codes: @codes, once_relied_on: @once_relied_on })
  claim @codes.row(letters) == code and @codes.differs_only_at(old @codes, letters)
  claim every other: Letters {
    if (old self).is_noted(other) { @is_noted(other) }
  }

  claim every other: Letters {
    if (old self).is_locked(other) { @is_locked(other) }
  }

  spec cuts_nothing_off = every (_, it) in (old @remarks).entries() {
    if needs(old @codes, it, letters) { code is some(kept) and kept.is_used_on(it.logged_on) }
  }

  claim if cuts_nothing_off and (old self).has_sound_settlements() { @has_sound_settlements() }

  // A new code may explain a remark, which then only relies on the codes in its splits.
  spec before = @codes
  was = @codes.get(letters)
  @keep_locks(@remarks.all().values().filter(it => is_touched(it, letters, was, code)))
  if code is some(kept) { @codes.put(letters, kept) } else { @codes.remove(letters) }

  prove every (_, it) in @remarks.entries() {
    every other: Letters {
      if needs(before, it, other) { @is_noted(other) or needs(@codes, it, other) }
    }
  } by {
    if not is_touched(it, letters, was, code) { is_undisturbed(before, @codes, letters, it, other) }
  }

  prove every (_, it) in @remarks.entries() {
    if cuts_nothing_off and is_sound(before, it) { is_sound(@codes, it) }
  } by {
    if cuts_nothing_off { stays_sound(before, @codes, letters, it) }
  }
}
