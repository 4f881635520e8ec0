// What happens over time: crashes, restarts, and long runs of anything that people might do.
import tasks
import server/scenarios { TestClient, kill, start, wait }
import ../share/reading { Reading }
import ../share/samples { spelled }
import ./account { signed_in }
import ./codes
import ./decisions
import ./impact { Impact }
import ./logbook
import ./main { play }
import ./reviews
import ./testing/actions { approve, propose_as, retire_as, save_as, stakes }
import ./testing/lookups { whole_log }
import ./testing/stations { sample_station }
import ./testing/steps { Long, Step, crew_with }

with scenarios

test "an approval is saved whole and once, even if the server crashes or its disk fails" {
  play(() => {
    chief = signed_in("chief")
    id = propose_as(chief, "RA", "rain")
    (same_call, seen) = (chief.with_header("idempotency-key", "approval"), stakes(chief, id))
    _ = simulate(() => same_call.post_call(Server.decisions.approve(seen, "")))
    is_approved = chief.send(Server.reviews.one(id, 1)).proposal.outcome is not none
    expect chief.send(Server.codes.whole_book()).codes.has("RA") == is_approved

    same_call.send(Server.decisions.approve(seen, ""))
    expect chief.send(Server.codes.one("RA")).history.size == 1
  })
}

test "the log reads the same after a restart, and after a retired code's last day has passed" {
  play(() => {
    station = sample_station()
    _ = save_as(station.ann, "RAOK", "2027-03-01")
    before = readings(station.ann)
    retire_as(station.chief, "RA", "2027-03-01")
    kill()
    start([])
    wait(24h)
    expect readings(station.ann) == before

    late_entry = save_as(station.ann, "RAOK", "2027-03-01")
    expect station.ann.send(Server.logbook.one(late_entry)).reading is :clear(_)
    next_day = save_as(station.ann, "RAOK", "2027-03-02")
    expect station.ann.send(Server.logbook.one(next_day)).reading is :unexplained(_)
  })
}

// Each saved remark's verdict and words, by id.
fn readings(member: TestClient) -> Map<Text, (Text, Text)> {
  Map.of(whole_log(member), row => (row.id, in_short(row.reading)))
}

fn in_short(read: Reading) -> (Text, Text) {
  words = match read {
    :clear(pieces) | :settled(pieces, _) | :unexplained(pieces) => reading.in_words(pieces)
    :ambiguous(first, second, _) => "{reading.in_words(first)} or {reading.in_words(second)}"
  }

  (read.verdict().name, words)
}

type Steps = List<Step> where it.size <= 50

// New remarks, and changes to the book that settle no remark and need no day confirmed.
fn book_steps(drawn: [Step]) -> List<Step> {
  drawn.map(it => it.shortened()).filter(it => {
    it is :save(_, _, _)
      | :add(_)
      | :reword(_)
      | :retire(_, _)
      | :correct_last_day(_, _)
      | :remove(_)
  })
}

test "a saved remark only reads differently after an approval, and as the chief was told" (
  drawn: Steps,
) {
  set_time_limit(2m)
  play(() => {
    crew = crew_with([])
    for step in book_steps(drawn) {
      if step is :add(signs) {
        check_approval(crew.chief, spelled(signs))
        continue
      }

      expected = readings(crew.chief)
      _ = crew.attempt(step)
      now = readings(crew.chief)
      for id, reading in expected { expect now[id] == reading }
    }
  })
}

fn check_approval(chief: TestClient, letters: Str) {
  id = propose_as(chief, letters, "about {letters}") catch e {
    expect e.field == "letters"
    return
  }

  var expected = readings(chief), gained = Map<Text, Text>()
  pages = review_pages(chief, id)
  expect not pages.is_empty()
  for impact in pages {
    for remark in impact.remarks {
      expected[remark.id] = in_short(remark.after)
      if remark.after is :ambiguous(_, second, true) and second.any(it => it.letters == letters) {
        gained[remark.id] = reading.in_words(second)
      }
    }
  }

  approve(chief, id)
  var actual = readings(chief)

  // Of three or more readings, the log's second may not be the one that the code added.
  for remark_id, words in gained {
    actual[remark_id].1 = "{actual[remark_id].1.cut_text(" or ").0} or {words}"
  }

  expect actual == expected
}

type FewSteps = List<Step> where it.size <= 7

test "an approval is accepted just when its review still shows what it did" (
  earlier: Steps,
  signs: Long,
  meanwhile: FewSteps,
) {
  set_time_limit(2m)
  play(() => {
    crew = crew_with([])
    chief = crew.chief
    id = propose_as(chief, spelled(signs), "new")
    for step in book_steps(earlier) { _ = crew.attempt(step) }
    (shown, seen) = (review_pages(chief, id), stakes(chief, id))
    for step in book_steps(meanwhile) { _ = crew.attempt(step) }

    is_up_to_date = not shown.is_empty() and review_pages(chief, id) == shown
    status = chief.post_call(Server.decisions.approve(seen, "")).status()
    expect status == if is_up_to_date { 200 } else { 400 }
  })
}

// All that a review shows, but for the size of the log. It's empty if the code can't be approved.
fn review_pages(chief: TestClient, id: Str) -> List<Impact> {
  first = chief.send(Server.reviews.one(id, 1)).impact else return []
  List.filled_by(first.page_count, i => {
    page = chief.send(Server.reviews.one(id, i + 1)).impact else panic("its first page had one")
    Impact { ..page, log_size: 0 }
  })
}
