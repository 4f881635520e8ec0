import server/scenarios { TestClient, kill, start }
import ../share/reading
import ../share/samples { day }
import ./account { joined, signed_in }
import ./codes
import ./logbook
import ./main { play }
import ./testing/actions {
  add_code, approve, correct_as, delete_as, entry, propose_as, remove_as, retire_as, reword_as,
  save_as, seen_code,
}
import ./testing/lookups { history }

with scenarios

test "a code that nothing relies on can be reworded or removed, and its letters used again" {
  play(() => {
    chief = signed_in("chief")
    add_code(chief, "RA", "rian")
    reword_as(chief, "RA", "rain")
    reword_as(chief, "RA", "rain ")
    remove_as(chief, "RA")
    add_code(chief, "RA", "radar")
    expect history(chief, "RA") == [
      "Approved as “rian”",
      "Reworded as “rain”",
      "Removed from the book",
      "Approved as “radar”",
    ]
    expect history(chief, each("R", "R?")) fails e and e.kind is :not_found
  })
}

test "a code that a remark relies on keeps its meaning, even once it's retired" {
  play(() => {
    chief = signed_in("chief")
    add_code(chief, "RA", "rain")
    _ = save_as(chief, each("RA", "RAXQ"))
    if each(false, true) { retire_as(chief, "RA", "2027-03-01") }

    expect reword_as(chief, "RA", "radar") fails e
      and e.message.ends_with("it can be retired but not given a different meaning.")
    expect remove_as(chief, "RA") fails e and e.message.ends_with("retired but not removed.")
    expect propose_as(chief, "RA", "radar") fails e and e.message.contains("“rain”")
    reword_as(chief, "RA", "rain", :weather)
    expect history(chief, "RA").last() == "Moved to Weather"
  })
}

fn expect_once_relied_on(chief: TestClient, letters: Letters) {
  why = "A remark once relied on {letters}, so it can be retired but not"
  expect reword_as(chief, letters, "radar") fails e
    and e.message == "{why} given a different meaning."
  expect remove_as(chief, letters) fails e and e.message == "{why} removed."
}

test "a remark that's corrected away from a code and back again reads as it did" {
  play(() => {
    (ann, chief) = (joined("ann"), signed_in("chief"))
    add_code(chief, "RA", "rain")
    id = save_as(ann, "RA", "2020-01-01")
    correct_as(chief, id, entry("X", "2020-01-01"))
    expect_once_relied_on(chief, "RA")
    kill()
    start([])
    expect_once_relied_on(chief, "RA")
    expect ann.send(Server.codes.list()).map(it => it.remark_count) == [0]

    correct_as(chief, id, entry("RA", "2020-01-01"))
    expect ann.send(Server.logbook.one(id)).reading is :clear(pieces)
      and reading.in_words(pieces) == "rain"
  })
}

test "a code whose remark was deleted keeps its meaning, but can be moved, retired and brought back" {
  play(() => {
    (ann, chief) = (joined("ann"), signed_in("chief"))
    id = save_as(ann, "RA", "2020-01-01")
    add_code(chief, "RA", "rain")
    delete_as(ann, id)
    expect_once_relied_on(chief, "RA")

    reword_as(chief, "RA", "rain", :weather)
    retire_as(chief, "RA", "2019-01-01")
    expect propose_as(ann, "RA", "radar") fails e and e.message.contains("its old meaning, “rain”")
    add_code(chief, "RA", "rain")
    expect history(chief, "RA")[1..]
      == ["Moved to Weather", "Retired, with 2019-01-01 as its last day", "Brought back"]
    expect_once_relied_on(chief, "RA")
  })
}

test "a code keeps its meaning once an approval has explained its remark without it" {
  play(() => {
    (ann, chief) = (joined("ann"), signed_in("chief"))
    add_code(chief, "RA", "rain")
    add_code(chief, "OK", "launch normal")
    _ = save_as(ann, "RAD", "2020-01-01")
    add_code(chief, "RAD", "radar")
    expect_once_relied_on(chief, "RA")

    reword_as(chief, "OK", "all well")
    remove_as(chief, "OK")
  })
}

test "a rival proposal that was waiting can't give a retired code a new meaning" {
  play(() => {
    chief = signed_in("chief")
    radar = propose_as(chief, "RA", "radar")
    add_code(chief, "RA", "rain")
    _ = save_as(chief, "RA")
    retire_as(chief, "RA", "2027-02-20")
    expect approve(chief, radar) fails e and e.message.contains("its old meaning, “rain”")

    add_code(chief, "RA", "rain")
    expect history(chief, "RA")
      == ["Approved as “rain”", "Retired, with 2027-02-20 as its last day", "Brought back"]
  })
}

test "a code's last day is from its latest remark's day to today" {
  play(() => {
    chief = signed_in("chief")
    add_code(chief, "RA", "rain")
    for logged_on in ["2020-01-01", "2027-02-10", "1999-12-31"] {
      _ = save_as(chief, "RA", logged_on)
    }

    _ = save_as(chief, "OK", "2027-02-20")

    expect retire_as(chief, "RA", "2027-02-09") fails e
      and e.message.starts_with("A remark from 2027-02-10 relies on RA")
    expect retire_as(chief, "RA", "2027-03-02") fails e and e.message.contains("hasn't come")
    retire_as(chief, "RA", each("2027-02-10", "2027-03-01"))
    expect retire_as(chief, "RA", "2027-02-15") fails e and e.message.contains("already")
  })
}

test "a code isn't retired or removed if it has changed since the chief saw it" {
  play(() => {
    chief = signed_in("chief")
    add_code(chief, "RA", "rain")
    seen = seen_code(chief, "RA")
    reword_as(chief, "RA", "radar")
    expect chief.send(Server.revisions.remove(seen)) fails e and e.code == "changed_elsewhere"
    expect chief.send(Server.revisions.retire(seen, day("2027-03-01"))) fails e
      and e.code == "changed_elsewhere"
  })
}

test "an observer can't reword, retire or remove a code" {
  play(() => {
    ann = joined("ann")
    add_code(signed_in("chief"), "RA", "rain")
    expect reword_as(ann, "RA", "radar") fails e and e.kind is :forbidden
    expect retire_as(ann, "RA", "2027-03-01") fails e and e.kind is :forbidden
    expect remove_as(ann, "RA") fails e and e.kind is :forbidden
  })
}
