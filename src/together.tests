// What happens over time: crashes, restarts, and long runs of anything that people might do.
import calls { Edit, Seen }
import tasks
import extra/data_table { Query }
import server/scenarios { TestClient, kill, start, wait }
import ../share/reading { Reading }
import ../share/samples { Sign, day, spelled }
import ../share/shorthand { Letters }
import ./account { joined, signed_in }
import ./codes
import ./decisions
import ./impact { Impact }
import ./logbook
import ./main { play }
import ./reviews
import ./testing/actions {
  add_code, approve, correct_last_day_as, entry, propose_as, remove_as, retire_as, reword_as,
  save_as, stakes,
}
import ./testing/stations { sample_station }

with scenarios

test "an approval is saved whole and once, even if the server crashes or its disk fails" {
  play(() => {
    chief = signed_in("chief")
    id = propose_as(chief, "RA", "rain")
    (same_call, seen) = (chief.with_header("idempotency-key", "approval"), stakes(chief, id))
    _ = simulate(() => same_call.post_call(Server.decisions.approve(seen, "")))
    is_approved = chief.send(Server.reviews.one(id, 1)).proposal.outcome is not none
    expect chief.send(Server.codes.whole_book()).codes.has("RA") == is_approved

    same_call.send(Server.decisions.approve(seen, ""))
    expect chief.send(Server.codes.one("RA")).history.size == 1
  })
}

test "the log reads the same after a restart, and after a retired code's last day has passed" {
  play(() => {
    station = sample_station()
    _ = save_as(station.ann, "RAOK", "2027-03-01")
    before = readings(station.ann)
    retire_as(station.chief, "RA", "2027-03-01")
    kill()
    start([])
    wait(24h)
    expect readings(station.ann) == before

    late_entry = save_as(station.ann, "RAOK", "2027-03-01")
    expect station.ann.send(Server.logbook.one(late_entry)).reading is :clear(_)
    next_day = save_as(station.ann, "RAOK", "2027-03-02")
    expect station.ann.send(Server.logbook.one(next_day)).reading is :unexplained(_)
  })
}

// Each saved remark's verdict and words, by id.
fn readings(member: TestClient) -> Map<Text, (Text, Text)> {
  rows = member.send(Server.logbook.search(Query { page_size: 100 }, none)).rows
  Map.of(rows, row => (row.id, in_short(row.reading)))
}

fn in_short(read: Reading) -> (Text, Text) {
  words = match read {
    :clear(pieces) | :settled(pieces, _) | :unexplained(pieces) => reading.in_words(pieces)
    :ambiguous(first, second, _) => "{reading.in_words(first)} or {reading.in_words(second)}"
  }

  (read.verdict().name, words)
}

// So few codes and days that the steps keep running into each other.
type Short = List<Sign> where 1 <= it.size <= 2
type Long = List<Sign> where 1 <= it.size <= 4
type Day = Int where 1 <= it <= 3

type Step =
  | save(Long, Day)
  | add(Short)
  | reword(Short)
  | retire(Short, Day)
  | correct_last_day(Short, Day)
  | remove(Short)

type Steps = List<Step> where it.size <= 20

test "a saved remark only reads differently after an approval, and as the chief was told" (
  steps: Steps,
) {
  set_time_limit(2m)
  play(() => {
    chief = signed_in("chief")
    for step in steps {
      expected = readings(chief)
      match step {
        :save(signs, number) => _ = save_as(chief, spelled(signs), "2027-02-0{number}")
        :add(signs) => {
          check_approval(chief, spelled(signs))
          continue
        }
        else => revise(chief, step) catch e { expect e.kind is :invalid | :not_found }
      }

      now = readings(chief)
      for id, reading in expected { expect now[id] == reading }
    }
  })
}

fn revise(chief: TestClient, step: Step) {
  match step {
    :reword(signs) => reword_as(chief, letters_of(signs), "something else")
    :retire(signs, number) => retire_as(chief, letters_of(signs), "2027-02-0{number}")
    :correct_last_day(signs, number) => {
      correct_last_day_as(chief, letters_of(signs), "2027-02-0{number}")
    }
    :remove(signs) => remove_as(chief, letters_of(signs))
    else => panic("that isn't a revision")
  }
}

fn letters_of(signs: Short) -> Letters { Letters.of(spelled(signs)) else never }

fn check_approval(chief: TestClient, letters: Str) {
  id = propose_as(chief, letters, "about {letters}") catch e {
    expect e.field == "letters"
    return
  }

  var expected = readings(chief), gained = Map<Text, Text>()
  for page in 1..=2 {
    impact = chief.send(Server.reviews.one(id, page)).impact else panic("it was just accepted")
    for remark in impact.remarks {
      expected[remark.id] = in_short(remark.after)
      if remark.after is :ambiguous(_, second, true) and second.any(it => it.letters == letters) {
        gained[remark.id] = reading.in_words(second)
      }
    }
  }

  approve(chief, id)
  var actual = readings(chief)

  // Of three or more readings, the log's second may not be the one that the code added.
  for remark_id, words in gained {
    actual[remark_id].1 = "{actual[remark_id].1.cut_text(" or ").0} or {words}"
  }

  expect actual == expected
}

type FewSteps = List<Step> where it.size <= 3

test "an approval is accepted just when its review still shows what it did" (
  earlier: Steps,
  signs: Long,
  meanwhile: FewSteps,
) {
  set_time_limit(2m)
  play(() => {
    chief = signed_in("chief")
    id = propose_as(chief, spelled(signs), "new")
    for step in earlier { attempt(chief, step) }
    (shown, seen) = (review_pages(chief, id), stakes(chief, id))
    for step in meanwhile { attempt(chief, step) }

    is_up_to_date = not shown.is_empty() and review_pages(chief, id) == shown
    status = chief.post_call(Server.decisions.approve(seen, "")).status()
    expect status == if is_up_to_date { 200 } else { 400 }
  })
}

// Takes a step, unless the station's rules refuse it.
fn attempt(chief: TestClient, step: Step) {
  match step {
    :save(signs, number) => _ = save_as(chief, spelled(signs), "2027-02-0{number}")
    :add(signs) => add_code(chief, spelled(signs), "first") catch e { expect e.field == "letters" }
    else => revise(chief, step) catch e { expect e.kind is :invalid | :not_found }
  }
}

// All that a review shows, but for the size of the log. It's empty if the code can't be approved.
fn review_pages(chief: TestClient, id: Str) -> List<Impact> {
  [1, 2].filter_map(page => {
    Impact { ..try chief.send(Server.reviews.one(id, page)).impact, log_size: 0 }
  })
}
