// How a saved remark reads, with a given code book.
part of state

import ../../share/reading { Reading, Verdict, is_reading, is_settled_as, is_verdict }
import ../../share/splits { Line }

pub fn Remark.line(self, book: Book) -> Line {
  claim result.book == book and result.day == @logged_on and result.text == @text

  Line { book, day: @logged_on, text: @text }
}

pub fn Remark.verdict(self, book: Book) -> Verdict {
  claim (result is :settled) == (@settlement is not none)
  claim result is :settled or is_verdict(@line(book), result)

  if @settlement is none { reading.verdict_of(@line(book)) } else { :settled }
}

// Whether it's a true reading, which is the chosen one if the remark is settled.
pub spec fn Remark.reads_as(self, book: Book, shown: Reading) -> Bool {
  is_reading(@line(book), shown)
    and if @settlement is some(it) {
      is_settled_as(shown, it.codes)
    } else {
      shown is not :settled(_, _)
    }
}

pub fn Remark.read(self, book: Book) -> Reading {
  claim @reads_as(book, result)

  settlement = @settlement else return reading.read(@line(book))
  reading.settle(@line(book), settlement.codes) else panic("it's one of several splits")
}
