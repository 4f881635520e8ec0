// Long runs of anything that people might do, against a slow model of which remarks are settled.
import time { Date }
import extra/data_table { Query }
import server/scenarios { TestClient }
import ../share/book { Book }
import ../share/reading { Verdict }
import ../share/samples { spelled }
import ../share/slow_models { splits_of }
import ./codes
import ./logbook
import ./main { play }
import ./testing/lookups { standing, tally, whole_log }
import ./testing/steps { Crew, Person, Step, crew_with, date_of, reading_to_try }

with scenarios

type Steps = List<Step> where it.size <= 20

fn is_in_the_model(step: Step) -> Bool {
  step is not :delete(_) | :bring_back(_) | :reword(_) | :correct_last_day(_, _)
}

data Settled { codes: List<Text>, by: Person, reason: Text = "" }
data Row { id: Text, author: Person, text: Text, logged_on: Date, settled: Settled? = none }

test "the log is settled just as a slow model says, whatever anyone does" (drawn: Steps) {
  set_time_limit(2m)
  play(() => {
    crew = crew_with(["A", "B", "AB"])
    opening: List<Step> = [
      :save(:ann, [:a, :b, :a, :b], 2),
      :save(:bo, [:b, :a, :a], 2),
      :settle(:ann, 0, 1),
    ]

    var log = List<Row>()
    for step in opening + drawn.filter(is_in_the_model) {
      follow(crew, edit log, step)
      compare(crew.bo, log)
    }
  })
}

// Takes the step at the station, and then in the model.
fn follow(crew: Crew, edit log: List<Row>, step: Step) {
  book = crew.chief.send(Server.codes.whole_book())
  was_taken = crew.attempt(step)
  match step {
    :save(author, signs, number) => {
      id = copy whole_log(crew.chief)[log.size].id
      log.push(Row { id, author, text: spelled(signs), logged_on: date_of(number) })
    }
    :settle(by, which, split) => {
      edit row = log[which % log.size]
      is_ambiguous = splits_of(book, row.text, row.logged_on).size >= 2
      expect was_taken == (is_ambiguous and (by == row.author or by is :chief))
      if was_taken {
        row.settled = Settled { codes: reading_to_try(book, row.text, row.logged_on, split), by }
      }
    }
    :reopen(by, which) => {
      edit row = log[which % log.size]
      expect was_taken == (row.settled is not none and (by == row.author or by is :chief))
      if was_taken { row.settled = none }
    }
    :correct(which, signs, number) => {
      edit row = log[which % log.size]
      text = signs.map(it => spelled(it)) else row.text
      logged_on = number.map(it => date_of(it)) else row.logged_on
      if text != row.text or logged_on != row.logged_on {
        row = Row { ..row, text, logged_on, settled: none }
      }
    }
    :add(signs) | :add_keeping_readings(signs) => {
      is_in_use = book.codes.get(spelled(signs)) is some(code) and code.last_day is none
      expect was_taken == (not is_in_use)
      if step is :add_keeping_readings(_) {
        keep_readings(edit log, spelled(signs), book, crew.chief.send(Server.codes.whole_book()))
      }
    }
    else => {}  // No other change to the book alters a settlement, and nor does a restart.
  }
}

fn keep_readings(edit log: List<Row>, letters: Str, before: Book, after: Book) {
  for edit row in log {
    [only] = splits_of(before, row.text, row.logged_on) else continue
    if splits_of(after, row.text, row.logged_on).size == 1 { continue }
    row.settled = Settled { codes: only, by: :chief, reason: "Kept when {letters} was approved" }
  }
}

fn compare(member: TestClient, log: [Row]) {
  book = member.send(Server.codes.whole_book())
  var verdicts = Map<Text, Verdict>()
  for row in log {
    all = splits_of(book, row.text, row.logged_on)
    if row.settled is some(it) {
      expect all.size >= 2 and all.has(it.codes)
      expect standing(member, row.id) == "{it.codes.join(" ")} by {it.by.shown_as} ({it.reason})"
      verdicts[row.id] = :settled
    } else {
      verdicts[row.id] = [Verdict.unexplained, :clear, :ambiguous][min(2, all.size)]
      expect standing(member, row.id) == verdicts[row.id].name
    }
  }

  var counts = List<Text>()
  for verdict in Verdict.all {
    ids = verdicts.keys().filter(id => verdicts[id] == verdict)
    rows = member.send(Server.logbook.search(Query { filter: "verdict:{verdict.name}" }, none)).rows
    expect rows.map(it => it.id).sorted() == ids.sorted()
    if not ids.is_empty() { counts.push("{ids.size} {verdict.name}") }
  }

  expect tally(member) == counts
}
