// Why a meaning that a remark has relied on never changes. None of this runs.
part of state

// `states` is the station after each of any number of changes, whoever made them.
pub proof fn meaning_is_for_good(states: [State], id: Text, remark: Remark, letters: Letters) {
  require states.size > 0, every i in 1..states.size { locks_hold(states[i - 1], states[i]) }
  require states[0].remarks.row(id) == remark, relies_on(remark.line(states[0].book()), letters)
  claim states[0].codes.row(letters) is some(first)
    and every it in states { it.codes.row(letters)?.meaning == first.meaning }

  agrees_with_line(states[0].codes, remark, remark.line(states[0].book()), letters)

  // It starts out locked, and each change passes that on to the next.
  prove every i in 0..states.size {
    states[i].is_locked(letters)
      and states[i].codes.row(letters)?.meaning == states[0].codes.row(letters)?.meaning
  }
}

// `State.rules` has this proved of every change.
spec fn locks_hold(before: State, after: State) -> Bool {
  every letters: Letters {
    if before.is_locked(letters) and before.codes.row(letters) is some(was) {
      after.is_locked(letters) and after.codes.row(letters)?.meaning == was.meaning
    }
  }
}

spec fn State.is_locked(self, letters: Letters) -> Bool {
  @has_saved_lock(letters) or any id: Text {
    @remarks.row(id) is some(remark) and relies_by_table(@codes, remark, letters)
  }
}

spec fn State.has_saved_lock(self, letters: Letters) -> Bool {
  @saved_locks.row(letters) is not none
}

// ## Reliance, in terms of the table
// A rule's proof can't call `State.book`, which panics if the table is too large to copy. So
// `relies_by_table` says what `is_relied_on` does without a Book, and `agrees_with_book` shows that
// they're the same.

type Codes = store.Table<Letters, Code>

spec fn is_code(table: Codes, text: Text, day: Date) -> Bool {
  Letters.of(text) is some(letters) and table.row(letters) is some(code) and code.is_used_on(day)
}

spec fn is_split(table: Codes, remark: Remark, codes: [Text]) -> Bool {
  codes.flat_map(code => code.bytes) == remark.text.bytes
    and every code in codes { is_code(table, code, remark.logged_on) }
}

spec fn relies_by_table(table: Codes, remark: Remark, letters: Letters) -> Bool {
  has_no_split = every codes: List<Text> { not is_split(table, remark, codes) }
  is_there = is_code(table, letters, remark.logged_on) and remark.text.contains(letters)
  (has_no_split and is_there)
    or any codes: List<Text> { is_split(table, remark, codes) and codes.has(letters) }
}

proof fn agrees_with_book(table: Codes, book: Book) {
  require every it: Letters { book.codes.get(it) == table.row(it) }
  claim every remark: Remark {
    every letters: Letters {
      relies_by_table(table, remark, letters) == is_relied_on(remark.line(book), letters)
    }
  }

  prove every remark: Remark {
    every letters: Letters {
      relies_by_table(table, remark, letters) == is_relied_on(remark.line(book), letters)
    }
  } by {
    agrees_with_line(table, remark, remark.line(book), letters)
  }
}

proof fn agrees_with_line(table: Codes, remark: Remark, line: Line, letters: Letters) {
  require line.text == remark.text, line.day == remark.logged_on
  require every it: Letters { line.book.codes.get(it) == table.row(it) }
  claim relies_by_table(table, remark, letters) == is_relied_on(line, letters)
}

// A remark that a change to a code doesn't touch relies on what it did.
proof fn untouched_remarks_rely_as_before(before: Codes, after: Codes, changed: Letters) {
  require every other: Letters { other == changed or after.row(other) == before.row(other) }
  claim every remark: Remark {
    every letters: Letters {
      is_touched(remark, changed, before.row(changed), after.row(changed))
        or relies_by_table(before, remark, letters) == relies_by_table(after, remark, letters)
    }
  }

  prove every remark: Remark {
    every letters: Letters {
      is_touched(remark, changed, before.row(changed), after.row(changed))
        or relies_by_table(before, remark, letters) == relies_by_table(after, remark, letters)
    }
  } by {
    if not is_touched(remark, changed, before.row(changed), after.row(changed)) {
      is_undisturbed(before, after, changed, remark, letters)
    }
  }
}

proof fn is_undisturbed(
  before: Codes,
  after: Codes,
  changed: Letters,
  remark: Remark,
  letters: Letters,
) {
  require every other: Letters { other == changed or after.row(other) == before.row(other) }

  require not is_touched(remark, changed, before.row(changed), after.row(changed))
  claim relies_by_table(before, remark, letters) == relies_by_table(after, remark, letters)

  prove every codes: List<Text> {
    is_split(before, remark, codes) == is_split(after, remark, codes)
  } by {
    if codes.flat_map(code => code.bytes) == remark.text.bytes and codes.find(changed) is some(i) {
      has_each_part(remark.text, codes, i)
    }
  }
}

proof fn has_each_part(text: Str, parts: [Text], i: Size) {
  require parts.flat_map(it => it.bytes) == text.bytes, i < parts.size
  claim text.contains(parts[i])

  spec left = parts[..i].flat_map(it => it.bytes)
  prove parts == parts[..i] + [parts[i]] + parts[i + 1..]
  prove text.bytes == left + parts[i].bytes + parts[i + 1..].flat_map(it => it.bytes)
  prove text.bytes[left.size..left.size + parts[i].size] == parts[i].bytes
}
