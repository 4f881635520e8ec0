// The steps that generated runs are made of. Each run filters out the kinds that it doesn't take.
// Don't do that with a `where` on Step, which makes the generator draw only the shortest letters.
import calls { CallError }
import time { Date }
import server/scenarios { TestClient, kill, start }
import ../../share/book { Book }
import ../../share/samples { Sign, day, spelled }
import ../../share/shorthand { Letters }
import ../../share/slow_models { splits_of }
import ../account { joined }
import ../codes
import ../remarks { Entry }
import ./actions {
  add_code, approve, correct_as, correct_last_day_as, delete_as, insist_on_last_day, propose_as,
  remove_as, reopen_as, retire_as, reword_as, save_as, settle_as,
}
import ./lookups { whole_log }
import ./stations { plain_codes, station_with }

// So few codes and days that the steps keep running into each other.
pub type Short = List<Sign> where 1 <= it.size <= 2
pub type Long = List<Sign> where 1 <= it.size <= 4
pub type Day = Int where 1 <= it <= 3

// A letter more lets a remark have more readings, but makes it rarer for steps to meet.
pub type CodeSigns = List<Sign> where 1 <= it.size <= 3
pub type RemarkSigns = List<Sign> where 1 <= it.size <= 5

pub fn date_of(number: Int) -> Date { day("2020-01-0{number}") }

pub table Person | shown_as: Str {
  chief          | "Station chief"
  ann            | "Ann"
  bo             | "Bo"
}

// One of the codes that are in the book by then, or letters that may not be.
pub type WhichCode = in_book(u8) | named(Short)

// A u8 picks one of the remarks or splits that there are by then. The chief takes the steps that
// name nobody.
pub type Step =
  | save(Person, RemarkSigns, Day)
  | correct(remark: u8, RemarkSigns?, Day?)
  | delete(remark: u8)
  | settle(Person, remark: u8, split: u8)
  | reopen(Person, remark: u8)
  | add(CodeSigns)
  | add_keeping_readings(CodeSigns)
  | bring_back(WhichCode)
  | reword(WhichCode)
  | retire(WhichCode, Day)
  | correct_last_day(WhichCode, Day)
  | insist_on_last_day(WhichCode, Day)
  | remove(WhichCode)
  | restart

// Cuts its code down to a Short, or its remark to a Long.
pub fn Step.shortened(self) -> Step {
  match self {
    :save(by, signs, number) => :save(by, signs[..min(4, signs.size)], number)
    :correct(which, some(signs), number) =>
      :correct(which, RemarkSigns(signs[..min(4, signs.size)]), number)
    :add(signs) => :add(signs[..min(2, signs.size)])
    else => self
  }
}

pub data Crew { chief: TestClient, ann: TestClient, bo: TestClient }

// The people at a station that has these codes, and an empty log.
pub fn crew_with(codes: [Text]) -> Crew {
  station = station_with(plain_codes(codes))
  Crew { chief: station.chief, ann: station.ann, bo: joined("Bo") }
}

fn Crew.member(self, person: Person) -> read TestClient {
  match person {
    :chief => @chief
    :ann => @ann
    :bo => @bo
  }
}

// ## What a step picks

fn pick<T: Copy>(all: [T], number: u8) -> T? {
  if all.is_empty() { return none }
  all[number % all.size]
}

pub fn WhichCode.letters(self, book: Book) -> Letters? {
  match self {
    :in_book(number) => pick(book.codes.keys(), number)
    :named(signs) => Letters(spelled(signs))
  }
}

// One of the remark's splits, or if it has none, its letters as one code.
pub fn reading_to_try(book: Book, text: Str, logged_on: Date, number: u8) -> List<Text> {
  pick(splits_of(book, text, logged_on), number) else [Text(text)]
}

// ## Taking a step

// Returns false if the station's rules refuse it, or if there's nothing for it to pick. Any other
// failure fails the test.
pub fn Crew.attempt(self, step: Step) -> Bool {
  book = @chief.send(Server.codes.whole_book())
  match step {
    :save(by, signs, number) => _ = save_as(@member(by), spelled(signs), "{date_of(number)}")
    :correct(which, signs, number) => {
      remark = pick(whole_log(@chief), which) else return false
      text = signs.map(it => spelled(it)) else remark.text
      logged_on = number.map(it => date_of(it)) else remark.logged_on
      correct_as(@chief, remark.id, Entry { text, logged_on, note: "corrected" })
    }
    :delete(which) => {
      remark = pick(whole_log(@chief), which) else return false
      delete_as(@chief, remark.id)
    }
    :settle(by, which, split) => {
      remark = pick(whole_log(@chief), which) else return false
      chosen = reading_to_try(book, remark.text, remark.logged_on, split)
      return decide(() => settle_as(@member(by), remark.id, chosen.join(" ")))
    }
    :reopen(by, which) => {
      remark = pick(whole_log(@chief), which) else return false
      return decide(() => reopen_as(@member(by), remark.id))
    }
    :add(signs) | :add_keeping_readings(signs) => {
      id = propose_as(@chief, spelled(signs), spelled(signs).lower_ascii()) catch e {
        expect e.field == "letters"
        return false
      }

      approve(@chief, id, keeps_readings: step is :add_keeping_readings(_))
    }
    :bring_back(code) => {
      letters = code.letters(book) else return false
      if book.codes.get(letters)?.last_day is none { return false }
      add_code(@chief, letters, book.codes[letters].meaning)
    }
    :reword(code) => return revise(book, code, it => reword_as(@chief, it, "something else"))
    :remove(code) => return revise(book, code, it => remove_as(@chief, it))
    :retire(code, number) =>
      return revise(book, code, it => retire_as(@chief, it, "{date_of(number)}"))
    :correct_last_day(code, number) =>
      return revise(book, code, it => correct_last_day_as(@chief, it, "{date_of(number)}"))
    :insist_on_last_day(code, number) =>
      return revise(book, code, it => insist_on_last_day(@chief, it, "{date_of(number)}"))
    :restart => {
      kill()
      start([])
    }
  }

  true
}

fn decide(send: fn() fails CallError) -> Bool {
  send() catch e {
    expect e.kind is :invalid | :forbidden
    return false
  }

  true
}

fn revise(book: Book, code: WhichCode, send: fn(Letters) fails CallError) -> Bool {
  letters = code.letters(book) else return false
  send(letters) catch e {
    expect e.kind == if book.codes.has(letters) { :invalid } else { :not_found }
    return false
  }

  true
}
