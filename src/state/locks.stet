// A code is locked once a saved remark has relied on it, and then keeps its meaning for good. While
// the remark relies on it, the log itself shows that. So a lock only has to be saved before a
// change that could end the reliance.
part of state

import ../reliance { codes_relied_on, is_relied_on, relies_on }

// A code is locked unless it's `unused`. `latest` is the latest log date of a remark that relies on
// it.
pub type Reliance = unused | ended | current(latest: Date)

pub fn State.reliance_on(self, letters: Letters) -> Reliance {
  claim (result is :unused) == (not @is_locked(letters))

  if @last_reliance(letters) is some(day) { return :current(day) }
  if @saved_locks.has(letters) { :ended } else { :unused }
}

// The date of the latest saved remark that relies on this code, or none if there's no such remark.
pub fn State.last_reliance(self, letters: Letters) -> Date? {
  claim every remark in @remarks.all().values() {
    if relies_on(remark.line(@book()), letters) { result is some(day) and remark.logged_on <= day }
  }

  claim if result is some(day) {
    any remark in @remarks.all().values() {
      remark.logged_on == day and relies_on(remark.line(@book()), letters)
    }
  }

  // The same again in terms of the table, which is all that the proofs of `State.rules` can use
  // (lock_proofs.stet says why). Other proofs use the two claims above.
  claim (result is not none)
    == any (_, it) in @remarks.entries() { relies_by_table(@codes, it, letters) }
  claim every (_, it) in @remarks.entries() {
    if relies_by_table(@codes, it, letters) { result is some(day) and it.logged_on <= day }
  }

  book = @book()
  proof agrees_with_book(@codes, book)
  relying = @remarks.all().values().filter(remark => relies_on(remark.line(book), letters))
  relying.map(remark => remark.logged_on).max()
}

// Call this before a change to these remarks, or to how they're split.
fn State.save_locks(edit self, remarks: [Remark]) {
  claim identical(self, State { ..old self, saved_locks: @saved_locks })
  claim every letters: Letters {
    if (old self).has_saved_lock(letters)
        or any it in remarks { relies_by_table(@codes, it, letters) } {
      @has_saved_lock(letters)
    }
  }

  for letters in @relied_on_by(remarks) { @saved_locks.put(letters, ()) }
}

fn State.relied_on_by(self, remarks: [Remark]) -> List<Letters> {
  claim every letters: Letters {
    every it in remarks {
      if relies_by_table(@codes, it, letters) { result.has(letters) }
    }
  }

  book = @book()
  proof agrees_with_book(@codes, book)

  var found = Set<Text>()
  for done, remark in remarks {
    invariant every letters: Letters {
      every it in remarks[..done] {
        if relies_by_table(@codes, it, letters) { found.has(letters) }
      }
    }

    found.add_all(codes_relied_on(remark.line(book)))
  }

  book.codes.keys().filter(letters => found.has(letters))
}

// Whether the remark has these letters, and would gain or lose them as a code by this change.
fn is_touched(remark: Remark, letters: Letters, was: Code?, now: Code?) -> Bool {
  day = remark.logged_on
  (was?.is_used_on(day) else false) != (now?.is_used_on(day) else false)
    and remark.text.contains(letters)
}
