// How the log stands, for the desk.
import server/backend { User }
import ../share/book { Book }
import ../share/reading { Verdict }
import ../share/shorthand { Letters }
import ./logbook { ShownRemark, shown }
import ./state { Remark, State }

pub data VerdictCount { key verdict: Verdict, count: Int }

// Letters that no code explains, and how many remarks have them.
pub data Gap { key letters: Text, count: Int }

pub data Overview { counts: List<VerdictCount>, gaps: List<Gap>, latest: List<ShownRemark> }

const overview_size = 6

export query of_log(_user: User, db: State) -> Overview {
  book = db.book()
  var by_verdict = Map.of(Verdict.all, verdict => (verdict, List<Remark>()))
  for remark in db.remarks.all().values() { by_verdict[remark.verdict(book)].push(remark) }

  Overview {
    counts: by_verdict.map((verdict, remarks) => VerdictCount { verdict, count: remarks.size }),
    gaps: commonest_gaps(book, by_verdict[:unexplained]),
    latest: db.remarks.all()
      .reversed()
      .limit(overview_size)
      .map(row => shown(db, book, row.key(), row.value())),
  }
}

// Leaves out a gap that's too long to be one code.
fn commonest_gaps(book: Book, remarks: [Remark]) -> List<Gap> {
  var counts = Map<Text, Int>()
  for remark in remarks {
    :unexplained(pieces) = reading.read(remark.line(book)) else continue
    for letters in Set.of(reading.gaps(pieces)) {
      if Letters.of(letters) is not none { counts.get_or_insert(letters, 0) += 1 }
    }
  }

  var gaps = counts.map((letters, count) => Gap { letters, count })
  gaps.sort_by(gap => (-gap.count, gap.letters[..]))
  gaps.truncate(overview_size)
  gaps
}
