// Which codes are locked, because a saved remark relies on them or once did.
part of state

import ../reliance { codes_relied_on, is_relied_on, relies_on }

// A code's meaning is locked for good unless it's `unused`. `latest` is the latest log date of a
// remark that relies on it.
pub type Reliance = unused | ended | current(latest: Date)

pub fn State.reliance_on(self, letters: Letters) -> Reliance {
  claim (result is :unused) == (not @is_locked(letters))

  if @last_reliance(letters) is some(day) { return :current(day) }
  if @once_relied_on.has(letters) { :ended } else { :unused }
}

// The date of the latest saved remark that relies on this code, or none if there's no such remark.
pub fn State.last_reliance(self, letters: Letters) -> Date? {
  claim every remark in @remarks.all().values() {
    if relies_on(remark.line(@book()), letters) { result is some(day) and remark.logged_on <= day }
  }

  claim if result is some(day) {
    any remark in @remarks.all().values() {
      remark.logged_on == day and relies_on(remark.line(@book()), letters)
    }
  }

  claim (result is not none) == any (_, it) in @remarks.entries() { needs(@codes, it, letters) }
  claim every (_, it) in @remarks.entries() {
    if needs(@codes, it, letters) { result is some(day) and it.logged_on <= day }
  }

  book = @book()
  prove every (_, it) in @remarks.entries() {
    needs(@codes, it, letters) == is_relied_on(it.line(book), letters)
  } by {
    agrees_with_line(@codes, it, it.line(book), letters)
  }

  relying = @remarks.all().values().filter(remark => relies_on(remark.line(book), letters))
  relying.map(remark => remark.logged_on).max()
}

// Call this before a change to these remarks, or to how they're split.
fn State.keep_locks(edit self, remarks: [Remark]) {
  claim identical(self, State { ..old self, once_relied_on: @once_relied_on })
  claim every letters: Letters {
    if (old self).is_noted(letters) or any it in remarks { needs(@codes, it, letters) } {
      @is_noted(letters)
    }
  }

  for letters in @relied_on_by(remarks) { @once_relied_on.put(letters, ()) }
}

fn State.relied_on_by(self, remarks: [Remark]) -> List<Letters> {
  claim every letters: Letters {
    every it in remarks {
      if needs(@codes, it, letters) { result.has(letters) }
    }
  }

  book = @book()
  var found = Set<Text>()
  for done, remark in remarks {
    invariant every letters: Letters {
      every it in remarks[..done] {
        if needs(@codes, it, letters) { found.has(letters) }
      }
    }

    line = remark.line(book)
    prove every letters: Letters {
      needs(@codes, remark, letters) == is_relied_on(line, letters)
    } by {
      agrees_with_line(@codes, remark, line, letters)
    }

    found.add_all(codes_relied_on(line))
  }

  book.codes.keys().filter(letters => found.has(letters))
}

// Whether the remark has these letters, and would gain or lose them as a code by this change.
fn is_touched(remark: Remark, letters: Letters, was: Code?, now: Code?) -> Bool {
  day = remark.logged_on
  (was?.is_used_on(day) else false) != (now?.is_used_on(day) else false)
    and remark.text.contains(letters)
}
