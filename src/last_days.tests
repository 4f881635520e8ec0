// Correcting a retired code's last day.
import server/scenarios { kill, start }
import ../share/book { Code }
import ../share/samples { day, spelled }
import ../share/shorthand { Letters }
import ../share/slow_models { relied_on, splits_of }
import ./account { signed_in }
import ./codes
import ./main { play }
import ./remarks { Entry }
import ./revisions
import ./testing/actions {
  add_code, ask_about, confirm_as, correct_as, correct_last_day_as, delete_as, entry,
  insist_on_last_day, open_last_day, remove_as, retire_as, reword_as, save_as, settle_as,
}
import ./testing/lookups { history, last_day_of, standing, whole_log }
import ./testing/stations { hydrogen_log, plain_codes, station_with, usual_station }
import ./testing/steps { Day, Long, Short, date_of }

with scenarios

test "a corrected last day outlasts a restart, and nothing else in the book changes" {
  play(() => {
    (chief, ann) = usual_station(log: hydrogen_log)
    reword_as(chief, "H2", "filled with hydrogen", :ground)
    (last_day, next_day) = each(("2001-12-31", "2002-01-01"), ("2005-03-31", "2005-04-01"))
    var expected = ann.send(Server.codes.whole_book())
    expected.codes["H2"] = Code {
      meaning: "filled with hydrogen",
      topic: :ground,
      last_day: day(last_day),
    }

    correct_last_day_as(chief, "H2", last_day)
    kill()
    start([])
    expect ann.send(Server.codes.whole_book()) == expected
    expect standing(ann, save_as(ann, "H2RA", last_day)) == "clear"
    expect standing(ann, save_as(ann, "H2RA", next_day)) == "unexplained"
  })
}

test "the history tells a correction from a second retirement" {
  play(() => {
    (chief, _) = usual_station(log: hydrogen_log)
    correct_last_day_as(chief, "H2", "2001-12-31")
    reword_as(chief, "H2", "filled with hydrogen", :ground)
    correct_last_day_as(chief, "H2", "2005-03-31")
    add_code(chief, "H2", "filled with hydrogen")
    retire_as(chief, "H2", "2004-01-01")
    expect history(chief, "H2") == [
      "Approved as “filled with hydrogen”",
      "Retired, with 2003-06-30 as its last day",
      "Last day corrected from 2003-06-30 to 2001-12-31",
      "Moved to Ground",
      "Last day corrected from 2001-12-31 to 2005-03-31",
      "Brought back",
      "Retired, with 2004-01-01 as its last day",
    ]
  })
}

test "only the chief corrects a last day, and only a retired code's" {
  play(() => {
    (chief, ann) = usual_station(log: hydrogen_log)
    expect correct_last_day_as(ann, "H2", "2001-12-31") fails e and e.kind is :forbidden
    expect correct_last_day_as(chief, "RA", "2005-03-31") fails e
      and e.message == "RA is in use, so it has no last day to correct."
    expect last_day_of(ann, "H2") == "2003-06-30" and last_day_of(ann, "RA") == "in use"
  })
}

test "a last day doesn't go back past a remark that relies on the code, however that reads" {
  play(() => {
    (chief, ann) = usual_station(log: hydrogen_log)
    add_code(chief, "H2RA", "hydrogen leak")
    (text, is_settled) = each(("OKH2", false), ("H2X", false), ("H2RA", false), ("H2RA", true))
    id = save_as(ann, text, "2002-05-10")
    if is_settled { settle_as(ann, id, "H2RA") }

    expect correct_last_day_as(chief, "H2", "2002-05-09") fails e
      and e.field == "last_day"
      and e.message
        == "A remark from 2002-05-10 relies on H2, so its last day can't be before that."
    correct_last_day_as(chief, "H2", "2002-05-10")

    delete_as(ann, id)
    correct_last_day_as(chief, "H2", "1998-04-02")
  })
}

test "a last day doesn't go on to a remark that has a split and would gain another" {
  play(() => {
    (chief, ann) = usual_station(log: hydrogen_log)
    for letters in ["H2RA", "RAOK"] { add_code(chief, letters, "a longer code") }
    (text, verdict) = each(
      ("H2RA", "clear"),
      ("H2RAOK", "clear"),
      ("H2RARAOK", "ambiguous"),
      ("H2RARAOK", "H2RA RAOK by Ann ()"),
    )
    _ = save_as(ann, "H2X", "2004-05-10")
    asked = ask_about(chief, "H2", "2004-05-10") else panic("it reaches H2X")
    ids = ["2005-01-01", "2004-05-10", "2006-01-01"].map(it => save_as(ann, text, it))
    if verdict.contains(" by ") {
      for id in ids { settle_as(ann, id, "H2RA RAOK") }
    }

    last_day = each("2004-05-10", "2027-03-01")
    for confirmed in [none, some(asked)] {
      expect confirm_as(chief, "H2", last_day, confirmed) fails e
        and e.field == "last_day"
        and e.message.starts_with(
          "The remark {text} from 2004-05-10 would get a new reading with H2"
        )
    }

    correct_last_day_as(chief, "H2", "2004-05-09")
    for id in ids { expect standing(ann, id) == verdict }
  })
}

test "a last day goes past remarks that have its letters in no split" {
  play(() => {
    (chief, ann) = usual_station(log: hydrogen_log)
    add_code(chief, "PH2", "second phase")
    clear = save_as(ann, "PH2OK", "2004-05-10")
    unexplained = save_as(ann, "H2X", "2006-01-01")
    for last_day in ["2005-03-31", "2001-12-31", "2007-01-01"] {
      expect (ask_about(chief, "H2", last_day) is none) == (last_day != "2007-01-01")
      insist_on_last_day(chief, "H2", last_day)
      expect standing(ann, clear) == "clear" and standing(ann, unexplained) == "unexplained"
    }

    // The unexplained one has come to rely on it.
    expect correct_last_day_as(chief, "H2", "2005-03-31") fails e
      and e.message.starts_with("A remark from 2006-01-01 relies on H2")
  })
}

type Meanwhile = corrected | corrected_back | reworded | reworded_back | retired_again

test "a correction is refused if the meaning or the last day has changed, even if that was undone" {
  play(() => {
    chief = signed_in("chief")
    add_code(chief, "ZZ", "asleep")
    retire_as(chief, "ZZ", "2003-06-30")
    seen = open_last_day(chief, "ZZ")
    meanwhile = each(Meanwhile.all)
    match meanwhile {
      :corrected | :corrected_back => correct_last_day_as(chief, "ZZ", "2001-12-31")
      :reworded | :reworded_back => reword_as(chief, "ZZ", "zigzag")
      :retired_again => {
        add_code(chief, "ZZ", "asleep")
        retire_as(chief, "ZZ", "2003-06-30")
      }
    }

    if meanwhile is :corrected_back { correct_last_day_as(chief, "ZZ", "2003-06-30") }
    if meanwhile is :reworded_back { reword_as(chief, "ZZ", "asleep") }

    before = history(chief, "ZZ")
    expect chief.send(Server.revisions.correct_last_day(seen, day("2005-03-31"))) fails e
      and e.code == "changed_elsewhere"
    expect history(chief, "ZZ") == before

    remove_as(chief, "ZZ")
    expect chief.send(Server.revisions.correct_last_day(seen, day("2005-03-31"))) fails e
      and e.message == "ZZ isn't in the code book."
  })
}

test "a new topic, or a change to another code, doesn't stop a correction and isn't undone by it" {
  play(() => {
    (chief, _) = usual_station(log: hydrogen_log)
    seen = open_last_day(chief, "H2")
    reword_as(chief, "H2", "filled with hydrogen", :ground)
    add_code(chief, "H22", "twice the hydrogen")
    chief.send(Server.revisions.correct_last_day(seen, day("2001-12-31")))
    expect chief.send(Server.codes.one("H2")).code
      == Code { meaning: "filled with hydrogen", topic: :ground, last_day: day("2001-12-31") }
  })
}

type Since =
  | added
  | deleted
  | swapped
  | redated
  | redated_back
  | noted
  | explained
  | partly_explained
  | other_day

test "confirming is refused if the remarks, or what would become of them, have changed" {
  play(() => {
    (chief, ann) = usual_station(log: hydrogen_log)
    id = save_as(ann, "H2XQ", "2004-01-01")
    if each(false, true) { _ = save_as(ann, "H2OK", "2005-01-01") }
    asked = ask_about(chief, "H2", "2005-03-31")
    since = each(Since.all)
    if since is :deleted | :swapped { delete_as(ann, id) }
    if since is :added | :swapped { _ = save_as(ann, "H2XQ", "2004-01-01") }
    if since is :redated | :redated_back { correct_as(ann, id, entry("H2XQ", "2004-01-02")) }
    if since is :redated_back { correct_as(ann, id, entry("H2XQ", "2004-01-01")) }
    if since is :noted {
      correct_as(ann, id, Entry { ..entry("H2XQ", "2004-01-01"), note: "?" })
    }

    if since is :explained { add_code(chief, "XQ", "odd") }
    if since is :partly_explained { add_code(chief, "X", "odd") }

    last_day = if since is :other_day { "2025-03-31" } else { "2005-03-31" }
    expect confirm_as(chief, "H2", last_day, asked) fails e
      and e.message.contains("has changed since you were asked")
    expect last_day_of(ann, "H2") == "2003-06-30"
  })
}

test "other remarks, other codes and a new topic don't stop the chief from confirming" {
  play(() => {
    (chief, ann) = usual_station(log: hydrogen_log)
    id = save_as(ann, "H2RA", "2004-05-10")
    asked = ask_about(chief, "H2", "2005-03-31")
    _ = save_as(ann, "H2OK", "2005-04-01")
    _ = save_as(ann, "H2OK", "2003-06-30")
    _ = save_as(ann, "RAX", "2004-05-10")
    add_code(chief, "X", "odd")
    reword_as(chief, "H2", "filled with hydrogen", :ground)
    expect confirm_as(ann, "H2", "2005-03-31", asked) fails e and e.kind is :forbidden
    confirm_as(chief, "H2", "2005-03-31", asked)
    expect standing(ann, id) == "clear"
  })
}

type FewCodes = List<Short> where it.size <= 3
type ShortLog = List<(Long, Day)> where it.size <= 4
type FewDays = List<Day> where it.size <= 4

test "a last day is refused just when it harms a remark, and asked about just when it reaches one" (
  retired: Short,
  others: FewCodes,
  log: ShortLog,
  ending: Short?,
  days: FewDays,
) {
  set_time_limit(2m)
  play(() => {
    letters = Letters.of(spelled(retired)) else never
    book = plain_codes(Set.of(([retired] + others).map(signs => spelled(signs))).keys())
    chief = station_with(book, [(letters, "{date_of(2)}")]).chief
    for (signs, number) in log { _ = save_as(chief, spelled(signs), "{date_of(number)}") }

    // So that every run has a later day that meets the code's letters.
    _ = save_as(chief, letters + (ending.map(it => spelled(it)) else ""), "{date_of(4)}")
    for number in days.map(it => Int(it)) + [4] {
      (before, last_day) = (chief.send(Server.codes.whole_book()), date_of(number))
      var after = copy before
      after.codes[letters].last_day = last_day
      saved = whole_log(chief)
      is_harmless = saved.all(it => {
        is_cut_off =
          last_day < it.logged_on and relied_on(before, it.text, it.logged_on).has(letters)
        had = splits_of(before, it.text, it.logged_on)
        not is_cut_off and (had.is_empty() or had == splits_of(after, it.text, it.logged_on))
      })

      reached = saved.filter(it => {
        relied_on(after, it.text, it.logged_on).has(letters)
          and not relied_on(before, it.text, it.logged_on).has(letters)
      })

      if not is_harmless {
        expect correct_last_day_as(chief, letters, "{last_day}") fails e
          and e.field == "last_day"
          and e.code != "unconfirmed"
      } else if reached.is_empty() {
        correct_last_day_as(chief, letters, "{last_day}")
      } else {
        expect correct_last_day_as(chief, letters, "{last_day}") fails e and e.code == "unconfirmed"
        expect chief.send(Server.codes.whole_book()) == before

        asked = ask_about(chief, letters, "{last_day}") else panic("it reaches a remark")
        expect [asked.unexplained, asked.explained, asked.ambiguous] == [0, 1, 2].map(
          count => reached.count(
            it => min(2, splits_of(after, it.text, it.logged_on).size) == count
          )
        )
        expect reached.map(it => it.logged_on).max() == asked.latest_day
        expect reached.any(it => it.text == asked.latest_text and it.logged_on == asked.latest_day)
        confirm_as(chief, letters, "{last_day}", asked)
      }

      expect chief.send(Server.codes.whole_book()) == if is_harmless { after } else { before }
    }
  })
}
