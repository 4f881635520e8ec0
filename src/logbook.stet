// Reading the log. Each remark is read with the code book as it is now.
import fields
import text_search
import time { Date }
import extra/data_table { Query, ServerPage }
import server/backend { User }
import ../share/book { Book }
import ../share/reading { Reading, Verdict, verdict_of }
import ../share/shorthand { Letters }
import ./account
import ./reliance { relies_on }
import ./state { Remark, State }

pub data ShownRemark {
  key id: Text,
  text: Text,
  logged_on: Date,
  note: Text,
  author: Text,
  reading: Reading,
}

pub ShownRemark is fields.Fields

pub fn shown(db: State, book: Book, id: Str, saved: Remark) -> ShownRemark {
  ShownRemark {
    id,
    text: saved.text,
    logged_on: saved.logged_on,
    note: saved.note,
    author: account.name_of(db, saved.author_id),
    reading: reading.read(saved.line(book)),
  }
}

// With `relying_on`, it has only the remarks that rely on that code.
export query search(
  _user: User,
  db: State,
  query: Query,
  relying_on: Letters?,
) -> ServerPage<ShownRemark> {
  (book, words, verdicts) = (db.book(), query.search_words(), query.filter_values("verdict"))
  var found = db.remarks.all().to_list()
  if relying_on is some(letters) { found.retain(((_, it)) => relies_on(it.line(book), letters)) }
  if not verdicts.is_empty() {
    found.retain(((_, it)) => verdicts.has(verdict_of(it.line(book)).name))
  }

  if not words.is_empty() {
    found.retain(((id, it)) => has_words(shown(db, book, id, it), words))
  }

  order = query.order("-logged_on")
  match order.field {
    "text" => found.sort_by(((_, it)) => it.text[..])
    else => found.sort_by(((_, it)) => it.logged_on)
  }

  if order.is_descending { found.reverse() }

  page = query.page_of(found)
  rows = page.rows.map(((id, it)) => shown(db, book, id, it))
  ServerPage { rows, total: page.total, query: page.query }
}

// A search also finds what a remark means, so "icing" finds NOICE.
fn has_words(remark: ShownRemark, words: [Text]) -> Bool {
  meanings = match remark.reading {
    :clear(pieces) | :unexplained(pieces) => reading.in_words(pieces)
    :ambiguous(first, second, _) => reading.in_words(first + second)
  }

  all = text_search.fold(
    "{remark.text} {remark.logged_on} {remark.note} {remark.author} {meanings}"
  )
  words.all(word => all.contains(word))
}

pub data VerdictCount { key verdict: Verdict, count: Int }

// Letters that no code explains, and how many remarks have them.
pub data Gap { key letters: Text, count: Int }

pub data Overview { counts: List<VerdictCount>, gaps: List<Gap>, latest: List<ShownRemark> }

const overview_size = 6

export query overview(_user: User, db: State) -> Overview {
  book = db.book()
  var by_verdict = Map.of(Verdict.all, verdict => (verdict, List<Remark>()))
  for remark in db.remarks.all().values() { by_verdict[verdict_of(remark.line(book))].push(remark) }

  Overview {
    counts: by_verdict.map((verdict, remarks) => VerdictCount { verdict, count: remarks.size }),
    gaps: commonest_gaps(book, by_verdict[:unexplained]),
    latest: db.remarks.all()
      .reversed()
      .limit(overview_size)
      .map(row => shown(db, book, row.key(), row.value())),
  }
}

// Leaves out a gap that's too long to be one code.
fn commonest_gaps(book: Book, remarks: [Remark]) -> List<Gap> {
  var counts = Map<Text, Int>()
  for remark in remarks {
    :unexplained(pieces) = reading.read(remark.line(book)) else continue
    for letters in Set.of(reading.gaps(pieces)) {
      if Letters.of(letters) is not none { counts.get_or_insert(letters, 0) += 1 }
    }
  }

  var gaps = counts.map((letters, count) => Gap { letters, count })
  gaps.sort_by(gap => (-gap.count, gap.letters[..]))
  gaps.truncate(overview_size)
  gaps
}
