// The code book.
import json { Json }
import time { Date }
import ./shorthand { Letters }

pub table Topic | label: Str {
  balloon       | "Balloon"
  instruments   | "Instruments"
  weather       | "Weather"
  ground        | "Ground"
  other         | "Other"
}

pub type Meaning = Text
  where not it.is_blank() and it.char_count() <= 100, "Say what it means, in up to 100 characters."

// A code that has been retired has a last day.
pub data Code { meaning: Meaning, topic: Topic, last_day: Date? = none }

// The saved row is sent to the page as it is, since all of it is for everyone to read.
pub Code is Json

pub fn Code.is_used_on(self, day: Date) -> Bool {
  claim result == (@last_day is none or (@last_day is some(last) and not last < day))

  day <= (@last_day else day)
}

pub data Book { codes: Map<Letters, Code> = Map() }

// Whether these letters are a code in a remark from that day.
pub fn Book.has(self, letters: Str, day: Date) -> Bool {
  @codes.get(letters) is some(code) and code.is_used_on(day)
}

pub fn Book.with_last_day(self, letters: Letters, last_day: Date) -> Book {
  claim result.codes.get(letters) == @codes.get(letters).map(was => Code { ..was, last_day })
  claim every other: Letters {
    other == letters or result.codes.get(other) == @codes.get(other)
  }

  var changed = copy self
  if edit changed.codes.get(letters) is some(code) { code.last_day = last_day }
  changed
}

// Returns why a code can't be proposed or approved, or none if it can.
pub fn Book.obstacle(self, letters: Letters, meaning: Str) -> Text? {
  claim (result is not none)
    == (@codes.get(letters) is some(taken) and (taken.last_day is none or taken.meaning != meaning))

  code = try @codes.get(letters)
  if code.last_day is none {
    return "{letters} is already in the book, as “{code.meaning}”."
  }

  if code.meaning == meaning { return none }
  "{letters} is retired. It can only be brought back with its old meaning, “{code.meaning}”."
}
