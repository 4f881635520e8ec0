// What approving a code would do to one remark.
import json { Json }
import time { Date }
import ../share/book { Book, Code }
import ../share/reading { Verdict, is_verdict, verdict_of }
import ../share/shorthand { Letters, RemarkText }
import ../share/splits { Line }
import ./reliance { is_relied_on, split_with }
import ./state { Remark }

// The chief sees them in this order, with the harm first. With the last, a remark is explained no
// further, but comes to rely on the code.
pub table Effect              | before: Verdict | after: Verdict {
  makes_clear_ambiguous       | :clear          | :ambiguous
  makes_unexplained_ambiguous | :unexplained    | :ambiguous
  adds_reading                | :ambiguous      | :ambiguous
  stays_settled               | :settled        | :settled
  explains                    | :unexplained    | :clear
  partly_explains             | :unexplained    | :unexplained
  only_locks_meaning          | :unexplained    | :unexplained
}

// These are the names in replies, which a page that was opened before a release still expects.
pub Effect is Json {
  makes_clear_ambiguous as "confuses"
  makes_unexplained_ambiguous as "muddles"
  partly_explains as "helps"
  only_locks_meaning as "locks"
}

// The book as it is, and as it would be with one more code.
pub type Trial {
  pub readonly letters: Letters,
  pub readonly before: Book,
  pub readonly after: Book,
}
  claim @after.codes.get(@letters) is some(code) and code.last_day is none
  claim every other: Letters {
    other == @letters or @after.codes.get(other) == @before.codes.get(other)
  }

pub fn Trial.new(book: Book, letters: Letters, code: Code) -> Trial {
  require code.last_day is none
  claim result.letters == letters
  claim result.before == book and result.after.codes.get(letters) == code

  var after = copy book
  after.codes[letters] = code
  Trial { letters, before: book, after }
}

// Returns none if the code would make no difference to this remark.
pub fn Trial.effect_on(self, remark: Remark) -> Effect? {
  spec unsettled = @effect(remark.logged_on, remark.text)
  claim if remark.settlement is not none and unsettled is not none {
    result == :stays_settled and unsettled == :adds_reading
  } else {
    result == unsettled and result != :stays_settled
  }

  effect = try @effect(remark.logged_on, remark.text)
  if remark.settlement is none { return effect }
  if effect is not :adds_reading { panic("a settled remark has several splits") }
  :stays_settled
}

// The same for a remark that isn't settled.
pub fn Trial.effect(self, day: Date, text: RemarkText) -> Effect? {
  spec was = Line { book: @before, day, text }
  spec will_be = Line { book: @after, day, text }
  claim if result is some(effect) {
    is_verdict(was, effect.before) and is_verdict(will_be, effect.after)
  }

  // The chief is told of every remark whose readings would change at all.
  claim if result is none {
    every codes: List<Text> { was.is_split(codes) == will_be.is_split(codes) }
  }

  // And of just those that would come to rely on the code.
  claim (result is not none)
    == (is_relied_on(will_be, @letters) and not is_relied_on(was, @letters))

  // Nor are they warned of a reading that it wouldn't gain.
  claim if result is some(effect) and effect is not :partly_explains | :only_locks_meaning {
    any codes: List<Text> { will_be.is_split(codes) and not was.is_split(codes) }
  }

  if @before.has(@letters, day) { return none }

  (before, after) = (Line { book: @before, day, text }, Line { book: @after, day, text })
  new_split = split_with(after, @letters) else {
    if not text.contains(@letters) or verdict_of(before) is not :unexplained { return none }
    return if gap_size(after) < gap_size(before) { :partly_explains } else { :only_locks_meaning }
  }

  match before.splits() {
    :no_split => if verdict_of(after) is :clear { :explains } else { :makes_unexplained_ambiguous }
    :one(old_split) => {
      proof is_ambiguous(after, old_split, new_split)
      :makes_clear_ambiguous
    }
    :several(first, second) => {
      proof is_ambiguous(after, first, second)
      :adds_reading
    }
  }
}

// How many characters are left unexplained.
fn gap_size(line: Line) -> Size {
  :unexplained(pieces) = reading.read(line) else return 0
  reading.gaps(pieces).sum(gap => gap.size)
}

proof fn is_ambiguous(line: Line, first: List<Text>, second: List<Text>) {
  require line.is_split(first), line.is_split(second), first != second
  claim is_verdict(line, :ambiguous)
}
