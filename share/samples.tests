// Dates, books and generated shorthand, for any test.
import time { Date }
import ./book { Book, Code }
import ./shorthand { Letters }

pub fn day(text: Str) -> Date { Date.parse(text) else panic("not a date") }

pub const some_day = day("2027-02-10")

// Each code means its own letters in lower case.
pub fn book_of(codes: [Text]) -> Book {
  var book = Book {}
  for text in codes {
    letters = Letters.of(text) else panic("not a code")
    book.codes[letters] = Code { meaning: text.lower_ascii(), topic: :other }
  }

  book
}

// With only two letters, generated codes overlap often.
pub type Sign = a | b

pub type Word = List<Sign> where 1 <= it.size <= 4

pub type Sentence = List<Sign> where 1 <= it.size <= 10

pub fn spelled(signs: [Sign]) -> Text { signs.map(sign => sign.name).join("").upper_ascii() }
