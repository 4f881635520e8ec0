// Long runs of anything that people might do, against a slow model of which remarks are settled.
import extra/data_table { Query }
import server/scenarios { TestClient, kill, start }
import ../share/book { Book }
import ../share/reading { Verdict }
import ../share/samples { Sign, day, spelled }
import ../share/slow_models { all_splits }
import ./account { joined, signed_in }
import ./codes
import ./logbook
import ./main { play }
import ./remarks { Entry }
import ./testing/actions {
  add_code, approve, correct_as, insist_on_last_day, propose_as, remove_as, reopen_as, retire_as,
  save_as, settle_as,
}
import ./testing/lookups { standing, tally }

with scenarios

type Short = List<Sign> where 1 <= it.size <= 3
type Long = List<Sign> where 2 <= it.size <= 5
type Day = Int where 1 <= it <= 3

table Person | shown_as: Str {
  ann        | "Ann"
  bo         | "Bo"
  chief      | "Station chief"
}

// A u8 picks one of the remarks, splits or codes that there are by then.
type Step =
  | save(Person, Long, Day)
  | settle(Person, remark: u8, split: u8)
  | reopen(Person, remark: u8)
  | correct(remark: u8, Long?, Day?)
  | add(Short, keeps_readings: Bool)
  | retire(code: u8, Day)
  | correct_last_day(code: u8, Day)
  | remove(code: u8)
  | restart

type Steps = List<Step> where it.size <= 14

data Settled { codes: List<Text>, by: Person, reason: Text = "" }
data Row { id: Text, author: Person, entry: Entry, settled: Settled? = none }

test "the log is settled just as a slow model says, whatever anyone does" (steps: Steps) {
  set_time_limit(2m)
  play(() => {
    people = [joined("Ann"), joined("Bo"), signed_in("chief")]
    for letters in ["A", "B", "AB"] { add_code(people[2], letters, "first") }
    opening: List<Step> = [
      :save(:ann, [:a, :b, :a, :b], 2),
      :save(:bo, [:b, :a, :a], 2),
      :settle(:ann, 0, 1),
    ]

    var log = List<Row>()
    for step in opening + steps {
      take_step(people, edit log, step)
      compare(people[1], log)
    }
  })
}

fn splits_of(book: Book, entry: Entry) -> List<List<Text>> {
  in_use = book.codes.keys()
    .filter(it => not (book.codes[it].last_day is some(last) and last < entry.logged_on))
  all_splits(in_use.map(it => Text(it)), entry.text)
}

fn take_step(people: [TestClient], edit log: List<Row>, step: Step) {
  chief = people[Int(Person.chief)]
  book = chief.send(Server.codes.whole_book())
  codes = book.codes.keys()
  match step {
    :save(author, signs, number) => {
      entry = Entry { text: spelled(signs), logged_on: day("2020-01-0{number}") }
      id = save_as(people[Int(author)], entry.text, "{entry.logged_on}")
      log.push(Row { id, author, entry })
    }
    :settle(by, which, split) => {
      edit row = log[which % log.size]
      all = splits_of(book, row.entry)
      chosen = if all.is_empty() { [copy row.entry.text] } else { all[split % all.size] }
      if all.size >= 2 and (by == row.author or by is :chief) {
        settle_as(people[Int(by)], row.id, chosen.join(" "))
        row.settled = Settled { codes: chosen, by }
      } else {
        expect settle_as(people[Int(by)], row.id, chosen.join(" ")) fails e
          and e.kind is :invalid | :forbidden
      }
    }
    :reopen(by, which) => {
      edit row = log[which % log.size]
      if row.settled is not none and (by == row.author or by is :chief) {
        reopen_as(people[Int(by)], row.id)
        row.settled = none
      } else {
        expect reopen_as(people[Int(by)], row.id) fails e and e.kind is :invalid | :forbidden
      }
    }
    :correct(which, signs, number) => {
      edit row = log[which % log.size]
      text = signs.map(it => spelled(it)) else row.entry.text
      logged_on = number.map(it => day("2020-01-0{it}")) else row.entry.logged_on
      if text != row.entry.text or logged_on != row.entry.logged_on { row.settled = none }
      row.entry = Entry { text, logged_on, note: "corrected" }
      correct_as(chief, row.id, row.entry)
    }
    :add(signs, keeps_readings) => {
      letters = spelled(signs)
      if book.codes.get(letters) is some(code) and code.last_day is none { return }
      approve(chief, propose_as(chief, letters, "first"), keeps_readings: keeps_readings)
      if not keeps_readings { return }

      new_book = chief.send(Server.codes.whole_book())
      for edit row in log {
        [only] = splits_of(book, row.entry) else continue
        if splits_of(new_book, row.entry).size == 1 { continue }
        row.settled = Settled {
          codes: only,
          by: :chief,
          reason: "Kept when {letters} was approved",
        }
      }
    }
    :retire(which, number) => retire_as(
      chief,
      codes[which % codes.size],
      "2020-01-0{number}",
    ) catch e {
      expect e.kind is :invalid
    }
    :correct_last_day(which, number) => {
      letters = codes[which % codes.size]
      insist_on_last_day(chief, letters, "2020-01-0{number}") catch e { expect e.kind is :invalid }
    }
    :remove(which) => remove_as(chief, codes[which % codes.size]) catch e {
      expect e.kind is :invalid
    }
    :restart => {
      kill()
      start([])
    }
  }
}

fn compare(member: TestClient, log: [Row]) {
  book = member.send(Server.codes.whole_book())
  var verdicts = Map<Text, Verdict>()
  for row in log {
    all = splits_of(book, row.entry)
    if row.settled is some(it) {
      expect all.size >= 2 and all.has(it.codes)
      expect standing(member, row.id) == "{it.codes.join(" ")} by {it.by.shown_as} ({it.reason})"
      verdicts[row.id] = :settled
    } else {
      verdicts[row.id] = [Verdict.unexplained, :clear, :ambiguous][min(2, all.size)]
      expect standing(member, row.id) == verdicts[row.id].name
    }
  }

  var counts = List<Text>()
  for verdict in Verdict.all {
    ids = verdicts.keys().filter(id => verdicts[id] == verdict)
    rows = member.send(Server.logbook.search(Query { filter: "verdict:{verdict.name}" }, none)).rows
    expect rows.map(it => it.id).sorted() == ids.sorted()
    if not ids.is_empty() { counts.push("{ids.size} {verdict.name}") }
  }

  expect tally(member) == counts
}
