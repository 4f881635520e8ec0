// Tidies and checks what someone has typed. A refusal names the field that's at fault.
import calls
import time { Date }
import unicode
import server/saved_state { Tx }
import ../share/book { Meaning }
import ../share/shorthand { Letters, RemarkText }

pub fn remark_text(typed: Str) -> RemarkText {
  RemarkText.of(shorthand.tidy(typed)) else fail calls.invalid(shorthand.remark_hint, field: "text")
}

pub fn letters(typed: Str) -> Letters {
  Letters.of(shorthand.tidy(typed)) else fail calls.invalid(shorthand.code_hint, field: "letters")
}

// Meanings are compared, so a stray space mustn't make a different one.
pub fn meaning(typed: Meaning) -> Meaning {
  Meaning.of(unicode.trim(typed)) else fail calls.invalid("Say what it means.", field: "meaning")
}

pub fn check_has_come(day: Date, tx: Tx, field: Str) {
  if day > time.date(tx.now) {
    fail calls.invalid("That day hasn't come yet. The log's dates are in UTC.", field: field)
  }
}
