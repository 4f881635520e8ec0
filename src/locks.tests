// Whatever people do, in any number of steps, a meaning that a remark has relied on stays.
import extra/data_table { Query }
import server/scenarios { TestClient, kill, start }
import ../share/book { Book }
import ../share/samples { Sign, day, spelled }
import ../share/shorthand { Letters }
import ../share/slow_models { all_splits }
import ./account { signed_in }
import ./codes
import ./logbook { ShownRemark }
import ./main { play }
import ./testing/actions {
  add_code, ask_about, confirm_as, correct_as, correct_last_day_as, delete_as, entry,
  insist_on_last_day, remove_as, retire_as, reword_as, save_as,
}

with scenarios

// So few codes and days that the steps keep running into each other.
type Short = List<Sign> where 1 <= it.size <= 2
type Long = List<Sign> where 1 <= it.size <= 4
type Day = Int where 1 <= it <= 3

// A u8 picks one of the remarks or codes that there are by then.
type Step =
  | save(Long, Day)
  | correct(u8, Long, Day)
  | delete(u8)
  | add(Short)
  | retire(u8, Day)
  | correct_last_day(u8, Day)
  | bring_back(u8)
  | remove(u8)
  | restart

type Steps = List<Step> where it.size <= 12

test "a meaning is locked just when a saved remark has ever relied on it" (
  first_code: Short,
  first_remark: Long,
  steps: Steps,
) {
  set_time_limit(2m)
  play(() => {
    chief = signed_in("chief")
    var promised = Map<Letters, Text>()
    for number, step in [Step.add(first_code), :save(first_remark, 2)] + steps {
      attempt(chief, step, promised)

      book = chief.send(Server.codes.whole_book())
      for remark in whole_log(chief) {
        for letters in relied_on(book, remark) {
          _ = promised.get_or_insert(letters, book.codes[letters].meaning)
        }
      }

      for letters, meaning in promised { expect book.codes.get(letters)?.meaning == meaning }
      for letters, _ in book.codes {
        if promised.has(letters) {
          expect reword_as(chief, letters, "meaning {number}") fails e and e.kind is :invalid
        } else {
          reword_as(chief, letters, "meaning {number}")
        }
      }
    }
  })
}

type FewCodes = List<Short> where it.size <= 3
type ShortLog = List<(Long, Day)> where it.size <= 4
type FewDays = List<Day> where it.size <= 4

test "a last day is refused just when it harms a remark, and asked about just when it reaches one" (
  retired: Short,
  others: FewCodes,
  log: ShortLog,
  ending: Short?,
  days: FewDays,
) {
  set_time_limit(2m)
  play(() => {
    chief = signed_in("chief")
    letters = Letters.of(spelled(retired)) else never
    for it in Set.of(([retired] + others).map(signs => spelled(signs))) {
      add_code(chief, it, "first")
    }

    retire_as(chief, letters, "2027-02-02")
    for (signs, number) in log { _ = save_as(chief, spelled(signs), "2027-02-0{number}") }

    // So that every run has a later day that meets the code's letters.
    _ = save_as(chief, letters + (ending.map(it => spelled(it)) else ""), "2027-02-04")
    for number in days.map(it => Int(it)) + [4] {
      (before, last_day) = (chief.send(Server.codes.whole_book()), day("2027-02-0{number}"))
      var after = copy before
      after.codes[letters].last_day = last_day
      saved = whole_log(chief)
      is_harmless = saved.all(it => {
        is_cut_off = last_day < it.logged_on and relied_on(before, it).has(letters)
        had = splits_of(before, it)
        not is_cut_off and (had.is_empty() or had == splits_of(after, it))
      })

      reached = saved.filter(it => {
        relied_on(after, it).has(letters) and not relied_on(before, it).has(letters)
      })

      if not is_harmless {
        expect correct_last_day_as(chief, letters, "{last_day}") fails e
          and e.field == "last_day"
          and e.code != "unconfirmed"
      } else if reached.is_empty() {
        correct_last_day_as(chief, letters, "{last_day}")
      } else {
        expect correct_last_day_as(chief, letters, "{last_day}") fails e and e.code == "unconfirmed"
        expect chief.send(Server.codes.whole_book()) == before

        asked = ask_about(chief, letters, "{last_day}") else panic("it reaches a remark")
        expect [asked.unexplained, asked.explained, asked.ambiguous]
          == [0, 1, 2].map(count => reached.count(it => min(2, splits_of(after, it).size) == count))
        expect reached.map(it => it.logged_on).max() == asked.latest_day
        expect reached.any(it => it.text == asked.latest_text and it.logged_on == asked.latest_day)
        confirm_as(chief, letters, "{last_day}", asked)
      }

      expect chief.send(Server.codes.whole_book()) == if is_harmless { after } else { before }
    }
  })
}

// The slow model, from the words of NOTES.md.
fn relied_on(book: Book, remark: ShownRemark) -> List<Letters> {
  all = splits_of(book, remark)
  in_use(book, remark).filter(it => if all.is_empty() {
    remark.text.contains(it)
  } else {
    all.any(split => split.has(it))
  })
}

fn splits_of(book: Book, remark: ShownRemark) -> List<List<Text>> {
  all_splits(in_use(book, remark).map(it => Text(it)), remark.text)
}

fn in_use(book: Book, remark: ShownRemark) -> List<Letters> {
  book.codes.keys()
    .filter(it => not (book.codes[it].last_day is some(last) and last < remark.logged_on))
}

fn whole_log(member: TestClient) -> List<ShownRemark> {
  member.send(Server.logbook.search(Query { page_size: 100 }, none)).rows
}

fn pick<T: Copy>(all: [T], number: u8) -> T? {
  if all.is_empty() { return none }
  all[number % all.size]
}

// Takes a step, unless the station's rules refuse it.
fn attempt(chief: TestClient, step: Step, promised: Map<Letters, Text>) {
  (book, log) = (chief.send(Server.codes.whole_book()), whole_log(chief))
  match step {
    :save(signs, number) => _ = save_as(chief, spelled(signs), "2027-02-0{number}")
    :correct(which, signs, number) => {
      remark = pick(log, which) else return
      correct_as(chief, remark.id, entry(spelled(signs), "2027-02-0{number}"))
    }
    :delete(which) => if pick(log, which) is some(remark) { delete_as(chief, remark.id) }
    :add(signs) => add_code(chief, spelled(signs), "first") catch e { expect e.field == "letters" }
    :retire(which, number) => {
      letters = pick(book.codes.keys(), which) else return
      retire_as(chief, letters, "2027-02-0{number}") catch e { expect e.kind is :invalid }
    }
    :correct_last_day(which, number) => {
      letters = pick(book.codes.keys(), which) else return
      insist_on_last_day(chief, letters, "2027-02-0{number}") catch e { expect e.kind is :invalid }
    }
    :bring_back(which) => {
      letters = pick(book.codes.keys(), which) else return
      code = book.codes[letters]
      if code.last_day is not none { add_code(chief, letters, code.meaning) }
    }
    :remove(which) => {
      letters = pick(book.codes.keys(), which) else return
      if promised.has(letters) {
        expect remove_as(chief, letters) fails e and e.kind is :invalid
      } else {
        remove_as(chief, letters)
      }
    }
    :restart => {
      kill()
      start([])
    }
  }
}
