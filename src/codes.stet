// Looking things up in the code book.
import calls
import fields
import server/backend { User }
import ../share/book { Book, Code, Topic }
import ../share/shorthand { Letters }
import ./access
import ./account
import ./reliance { codes_relied_on }
import ./revisions { CodeVersion }
import ./state { Reliance, State }

// The page reads a remark with this while it's being typed.
export query whole_book(_user: User, db: State) -> Book { db.book() }

pub type Status = in_use | retired

// `remark_count` is how many saved remarks rely on it.
pub data ListedCode {
  letters: Text,
  meaning: Text,
  topic: Topic,
  status: Status,
  remark_count: Int,
}

pub ListedCode is fields.Fields

export query list(_user: User, db: State) -> List<ListedCode> {
  book = db.book()
  var counts = Map<Text, Int>()
  for row in db.remarks.all() {
    remark = row.value()
    for letters in codes_relied_on(remark.line(book)) { counts.get_or_insert(letters, 0) += 1 }
  }

  book.codes.map((letters, code) => ListedCode {
    letters,
    meaning: code.meaning,
    topic: code.topic,
    status: if code.last_day is none { :in_use } else { :retired },
    remark_count: counts.get(letters) else 0,
  })
}

pub data HistoryLine { what: Text, by: Text, at: Moment }

// `code` is none for one that has been removed. `history` has the latest change first.
pub data CodePage {
  letters: Letters,
  code: Code?,
  reliance: Reliance,
  history: List<HistoryLine>,
  seen: CodeVersion,
  may_change: Bool,
}

export query one(user: User, db: State, typed: Text) -> CodePage {
  missing = calls.not_found("That isn't in the code book.")
  letters = Letters.of(shorthand.tidy(typed)) else fail missing
  history = history_of(db, letters)
  if history.is_empty() { fail missing }

  CodePage {
    letters,
    code: db.codes.get(letters),
    reliance: db.reliance_on(letters),
    history,
    seen: CodeVersion(db, letters),
    may_change: access.is_chief(user),
  }
}

fn history_of(db: State, letters: Letters) -> List<HistoryLine> {
  var lines = List<HistoryLine>(), earlier: Code? = none
  for revision in db.history.all().under(letters).values() {
    by = account.name_of(db, revision.by_id)
    lines.push(HistoryLine { what: describe(earlier, revision.code), by, at: revision.at })
    earlier = revision.code
  }

  lines.reversed()
}

fn describe(before: Code?, after: Code?) -> Text {
  code = after else return "Removed from the book"
  was = before else return "Approved as “{code.meaning}”"
  if code.meaning != was.meaning { return "Reworded as “{code.meaning}”" }
  if code.last_day == was.last_day { return "Moved to {code.topic.label}" }
  day = code.last_day else return "Brought back"
  old_day = was.last_day else return "Retired, with {day} as its last day"
  "Last day corrected from {old_day} to {day}"
}
