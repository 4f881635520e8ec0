// What people do at the station, by the calls that the page would make. Each fails if it's refused.
import calls { Edit, Seen }
import server/scenarios { TestClient }
import ../../share/book { Code, Meaning, Topic }
import ../../share/samples { day }
import ../../share/shorthand { Letters }
import ../codes
import ../decisions
import ../logbook
import ../proposals { Idea }
import ../remarks { Entry, NewEntry, SavedEntry }
import ../reviews
import ../revisions { CodeVersion, Confirmation, SeenCode, Wording }
import ../settlements { Choice, SeenRemark }
import ../stakes { Stakes }
import ../state { Note }

// ## Remarks

// A scene starts on March 1, 2027.
pub fn entry(text: Str, logged_on: Str = "2027-02-10") -> Entry {
  Entry { text, logged_on: day(logged_on) }
}

pub fn new_entry(text: Str, logged_on: Str = "2027-02-10") -> NewEntry {
  NewEntry { text, logged_on: day(logged_on) }
}

pub fn save_as(member: TestClient, text: Str, logged_on: Str = "2027-02-10") -> Text {
  member.send(Server.remarks.save(new_entry(text, logged_on)))
}

pub fn correct_as(member: TestClient, id: Str, corrected: Entry) {
  page = member.send(Server.logbook.one(id))
  change = Edit.of(page.saved.entry, corrected)
  _ = member.send(Server.remarks.correct(id, change, page.settlement is not none))
}

pub fn seen_remark(member: TestClient, id: Str) -> Seen<SavedEntry> {
  Seen.of(member.send(Server.logbook.one(id)).saved)
}

pub fn delete_as(member: TestClient, id: Str) {
  member.send(Server.remarks.delete(seen_remark(member, id)))
}

// ## Settling

// The codes are written with spaces between them.
pub fn choice(codes: Str, reason: Note = "") -> Choice {
  Choice { codes: codes.words().list().map(it => Text(it)), reason }
}

pub fn look_at(member: TestClient, id: Str) -> Seen<SeenRemark> {
  Seen.of(member.send(Server.logbook.one(id)).seen)
}

pub fn settle_as(member: TestClient, id: Str, codes: Str, reason: Note = "") {
  member.send(Server.settlements.settle(look_at(member, id), choice(codes, reason)))
}

pub fn reopen_as(member: TestClient, id: Str) {
  member.send(Server.settlements.reopen(look_at(member, id)))
}

// ## Proposals

pub fn propose_as(member: TestClient, letters: Str, meaning: Meaning) -> Text {
  member.send(Server.proposals.propose(Idea { letters, meaning }))
}

pub fn stakes(member: TestClient, id: Str) -> Seen<Stakes> {
  Seen.of(member.send(Server.reviews.one(id, 1)).stakes)
}

pub fn approve(chief: TestClient, id: Str, keeps_readings: Bool = false) {
  chief.send(Server.decisions.approve(stakes(chief, id), "", keeps_readings))
}

pub fn add_code(chief: TestClient, letters: Str, meaning: Meaning) {
  approve(chief, propose_as(chief, letters, meaning))
}

// ## The code book

fn saved_code(member: TestClient, letters: Letters) -> Code {
  member.send(Server.codes.one(letters)).code else fail calls.not_found()
}

pub fn seen_code(member: TestClient, letters: Letters) -> Seen<SeenCode> {
  code = saved_code(member, letters)
  Seen.of(SeenCode { letters, meaning: code.meaning, last_day: code.last_day })
}

pub fn reword_as(member: TestClient, letters: Letters, meaning: Meaning, topic: Topic = :other) {
  code = saved_code(member, letters)
  was = Wording { meaning: code.meaning, topic: code.topic }
  _ = member.send(Server.revisions.reword(letters, Edit.of(was, Wording { meaning, topic })))
}

pub fn remove_as(member: TestClient, letters: Letters) {
  member.send(Server.revisions.remove(seen_code(member, letters)))
}

pub fn retire_as(member: TestClient, letters: Letters, last_day: Str) {
  member.send(Server.revisions.retire(seen_code(member, letters), day(last_day)))
}

// What the form for correcting a last day goes by, once it has been opened.
pub fn open_last_day(member: TestClient, letters: Letters) -> Seen<CodeVersion> {
  Seen.of(member.send(Server.codes.one(letters)).seen)
}

pub fn correct_last_day_as(member: TestClient, letters: Letters, last_day: Str) {
  member.send(Server.revisions.correct_last_day(open_last_day(member, letters), day(last_day)))
}

// What the chief would be asked about a last day.
pub fn ask_about(member: TestClient, letters: Letters, last_day: Str) -> Confirmation? {
  member.send(Server.revisions.reach_of(letters, day(last_day)))
}

pub fn confirm_as(member: TestClient, letters: Letters, last_day: Str, asked: Confirmation?) {
  seen = open_last_day(member, letters)
  member.send(Server.revisions.correct_last_day(seen, day(last_day), asked))
}

// Corrects a last day, and says yes to any question.
pub fn insist_on_last_day(member: TestClient, letters: Letters, last_day: Str) {
  confirm_as(member, letters, last_day, ask_about(member, letters, last_day))
}
