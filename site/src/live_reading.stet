// Reads a remark as it's typed, at the desk or in a correction.
import time { Date }
import ../../share/book { Book }
import ../../share/reading
import ../../share/shorthand { RemarkText }
import ../../share/splits { Line }
import ./readings { FullReading }

// `chosen` is the reading that it's settled as, if any.
pub view LiveReading(book: Book, day: Date, typed: Str, chosen: [Text] = []) {
  <div class="live-reading" aria-live="polite">
    if RemarkText.of(shorthand.tidy(typed)) is some(remark) {
      line = Line { book, day, text: remark }
      <FullReading reading={reading.settle(line, chosen) else reading.read(line)}/>
    } else if typed.is_blank() {
      <p class="muted">"It's split into codes and spelled out here as you type."</p>
    } else {
      <p class="danger">{shorthand.remark_hint}</p>
    }
  </div>
}
