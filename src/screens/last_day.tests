// Correcting a retired code's last day on its screen.
import test_tabs { BrowserTab, css }
import server/scenarios { TestClient, becomes_true, kill, start, wait }
import ../../share/book { Meaning }
import ../codes
import ../main { play }
import ../people { invited }
import ../testing/actions {
  add_code, correct_last_day_as, delete_as, propose_as, remove_as, reword_as, save_as,
}
import ../testing/lookups { history, last_day_of, standing }
import ../testing/stations { hydrogen_log, usual_station }
import ../testing/tabs { column }

with scenarios, test_tabs

const field = "Last day (UTC)"

fn open_form(chief: TestClient) -> BrowserTab {
  tab = chief.open_tab("/codes/H2")
  tab.click("Correct last day")
  tab
}

fn save(tab: BrowserTab, last_day: Str) {
  tab.type(field, last_day)
  tab.click("Save")
}

fn expect_refused(tab: BrowserTab, last_day: Str, why: Str) {
  save(tab, last_day)
  expect tab.has_text(css("dialog"), why) and tab.value(field) == last_day
}

test "an earlier last day is on the code's screen and in its history, after a restart too" {
  play(() => {
    (chief, ann) = usual_station(log: hydrogen_log)
    wait(48h)
    tab = open_form(chief)
    expect tab.value(field) == "2003-06-30"
    save(tab, "2001-12-31")
    expect tab.count(css("dialog")) == 0
    if each(false, true) {
      kill()
      start([])
      tab.reload()
    }

    expect tab.has_text(
      css(".standing"),
      "It reads remarks dated up to Dec 31, 2001, and none after.",
    )
    expect tab.texts(css(".history span")) == [
      "Last day corrected from 2003-06-30 to 2001-12-31",
      "Retired, with 2003-06-30 as its last day",
      "Approved as “filled with hydrogen”",
    ]
    expect tab.texts(css(".history small"))[0].starts_with("Station chief · Mar 3, 2027")
    expect standing(ann, save_as(ann, "H2RA", "2001-12-31")) == "clear"
    expect standing(ann, save_as(ann, "H2RA", "2002-01-01")) == "unexplained"
  })
}

test "a later last day leaves the code retired, and a desk that's open goes by it" {
  play(() => {
    (chief, ann) = usual_station(log: hydrogen_log)
    desk = ann.open_tab("/")
    desk.type("Remark", "H2RA")
    desk.type("Log date (UTC)", "2005-03-31")
    expect desk.texts(css(".finding .badge")) == ["Unexplained"]

    tab = open_form(chief)
    save(tab, "2005-03-31")
    tab.visit("/codes")
    expect [1, 4, 5].map(number => column(tab, number)[1]) == ["H2", "Retired", "1"]

    expect becomes_true(15s, () => desk.texts(css(".finding .badge")) == ["Clear"])
    desk.type("Log date (UTC)", "2005-04-01")
    expect desk.texts(css(".finding .badge")) == ["Unexplained"]
  })
}

test "only the chief is offered the correction, and only for a retired code" {
  play(() => {
    (chief, ann) = usual_station(log: hydrogen_log)
    expect chief.open_tab("/codes/H2").is_visible("Correct last day")
    expect not ann.open_tab("/codes/H2").is_visible("Correct last day")
    expect not chief.open_tab("/codes/RA").is_visible("Correct last day")
  })
}

test "the same day adds no line, tomorrow is refused, and today leaves the code retired" {
  play(() => {
    (chief, _) = usual_station(log: hydrogen_log)
    tab = open_form(chief)
    tab.click("Save")
    expect tab.count(css("dialog")) == 0 and tab.count(css(".history li")) == 2

    tab.click("Correct last day")
    expect_refused(tab, "2027-03-02", "That day hasn't come yet.")
    save(tab, "2027-03-01")
    expect tab.is_visible("Other · Retired") and last_day_of(chief, "H2") == "2027-03-01"

    tab.click("Correct last day")
    expect tab.value(field) == "2027-03-01"
  })
}

test "a day that would change a saved remark is refused, and stays in the form" {
  play(() => {
    (chief, ann) = usual_station(log: hydrogen_log)
    add_code(chief, "H2RA", "hydrogen in rain")
    _ = save_as(ann, "H2RA", "2004-05-10")
    tab = open_form(chief)
    expect_refused(tab, "1998-04-01", "A remark from 1998-04-02 relies on H2")
    expect_refused(tab, "2005-03-31", "H2RA from 2004-05-10 would get a new reading with H2")
    expect history(chief, "H2").size == 2
  })
}

// The wait lets the other person's change reach the screen behind the form.
test "of two chiefs with the form open, the second is refused until they open it again" {
  play(() => {
    ((chief, _), (bo, _)) = (usual_station(log: hydrogen_log), invited("bo", :chief))
    (first, second) = (open_form(chief), open_form(bo))
    second.type(field, "2005-03-31")
    save(first, "2001-12-31")
    wait(each(0s, 15s))
    for _ in 0..2 {
      second.click("Save")
      expect second.has_text(css("dialog"), "H2 has changed since you opened this form.")
      expect second.has_text(css("dialog"), "with 2001-12-31 as its last day")
      expect second.value(field) == "2005-03-31" and last_day_of(bo, "H2") == "2001-12-31"
    }

    second.click("Cancel")
    second.click("Correct last day")
    save(second, "2005-03-31")
    expect bo.send(Server.codes.one("H2")).history.map(it => it.by)[..2] == ["bo", "Station chief"]
  })
}

test "a change that was on the screen before the form was opened doesn't stop it" {
  play(() => {
    (chief, _) = usual_station(log: hydrogen_log)
    tab = chief.open_tab("/codes/H2")
    correct_last_day_as(invited("bo", :chief).0, "H2", "2001-12-31")
    expect becomes_true(15s, () => tab.has_text(css(".standing"), "Dec 31, 2001"))
    tab.click("Correct last day")
    expect tab.value(field) == "2001-12-31"
    save(tab, "2005-03-31")
    expect last_day_of(chief, "H2") == "2005-03-31"
  })
}

test "a code that's brought back while the form is open stays in use" {
  play(() => {
    (chief, _) = usual_station(log: hydrogen_log)
    tab = open_form(chief)
    add_code(invited("bo", :chief).0, "H2", "filled with hydrogen")
    wait(each(0s, 15s))
    expect_refused(tab, "2005-03-31", "H2 is in use, so it has no last day to correct.")
    expect last_day_of(chief, "H2") == "in use"
  })
}

test "a review warns of a clash up to the new day, and an approval from before is refused" {
  play(() => {
    (chief, ann) = usual_station(log: hydrogen_log)
    review = chief.open_tab("/proposals/{propose_as(ann, "H2RA", "hydrogen leak")}")
    expect review.has_text(css(".outlook"), "only in a remark dated up to Jun 30, 2003.")
    correct_last_day_as(chief, "H2", "2001-12-31")
    review.click("Approve")
    expect review.has_text(css("body"), "has changed since")
    expect not chief.send(Server.codes.whole_book()).codes.has("H2RA")

    review.reload()
    expect review.has_text(css(".outlook"), "only in a remark dated up to Dec 31, 2001.")
  })
}

// The question is in a second dialog, over the form.
const question = "dialog:not(:has(input))"

fn cancel_question(tab: BrowserTab) { tab.click(css("{question} button", text: "Cancel")) }

test "a later day explains a remark once the chief confirms, and then can't go back past it" {
  play(() => {
    (chief, ann) = usual_station()
    add_code(chief, "2R", "second run")
    ids = [save_as(ann, "H2RA", "2004-05-10"), save_as(ann, "H2OK", "2026-05-10")]
    tab = open_form(chief)
    save(tab, "2005-03-31")
    expect tab.has_text(css(question), "1 remark would be explained.")
    expect tab.has_text(css(question), "The latest is H2RA, from May 10, 2004")
    cancel_question(tab)
    expect tab.value(field) == "2005-03-31" and last_day_of(ann, "H2") == "2003-06-30"

    tab.click("Save")
    tab.click("Confirm")
    expect tab.count(css("dialog")) == 0 and tab.is_visible("Other · Retired")
    expect ids.map(id => standing(ann, id)) == ["clear", "unexplained"]
    expect history(ann, "H2")[2..] == ["Last day corrected from 2003-06-30 to 2005-03-31"]

    tab.click("Correct last day")
    expect_refused(tab, "2003-06-30", "A remark from 2004-05-10 relies on H2")
    expect ann.send(Server.codes.list()).first_where(it => it.letters == "2R")?.remark_count == 0
    expect reword_as(chief, "2R", "rerun") fails e and e.message.contains("once relied on 2R")
    expect remove_as(chief, "2R") fails e and e.message.contains("once relied on 2R")
  })
}

test "a mistyped day that reaches an unexplained remark is asked about, and can be put right" {
  play(() => {
    (chief, ann) = usual_station()
    _ = save_as(ann, "PH2XQ", "2020-05-10")
    tab = open_form(chief)
    save(tab, "2025-03-31")
    expect tab.has_text(css(question), "1 remark would stay unexplained.")
    expect tab.has_text(css(question), "couldn't then go back before May 10, 2020.")
    expect correct_last_day_as(chief, "H2", "2025-03-31") fails e and e.code == "unconfirmed"

    cancel_question(tab)
    save(tab, "2005-03-31")
    expect tab.count(css("dialog")) == 0 and last_day_of(ann, "H2") == "2005-03-31"
  })
}

test "confirming is refused if a remark arrives under the question, and Save then asks again" {
  play(() => {
    (chief, ann) = usual_station()
    _ = save_as(ann, "PH2XQ", "2020-05-10")
    tab = open_form(chief)
    save(tab, "2025-03-31")
    _ = save_as(ann, "H2OK", "2021-01-01")
    wait(each(0s, 15s))
    tab.click("Confirm")
    expect tab.has_text(css("dialog"), "changed since you were asked")
    expect tab.value(field) == "2025-03-31" and last_day_of(ann, "H2") == "2003-06-30"

    for text in ["H2NOSIG", "H2NOSIG", "H2X", "XH2"] { _ = save_as(ann, text, "2010-01-01") }
    tab.click("Save")
    expect tab.has_text(
      css(question),
      "1 remark would be explained. 2 remarks would become ambiguous. "
        + "3 remarks would stay unexplained. The latest is H2OK, from Jan 1, 2021",
    )
    tab.click("Confirm")
    expect last_day_of(ann, "H2") == "2025-03-31"
  })
}

test "a day that would give a clear remark a new split is refused, with no advice to bring it back" {
  play(() => {
    (chief, ann) = usual_station()
    add_code(chief, "H2RA", "hydrogen in rain")
    _ = save_as(ann, "H2RA", "2004-05-10")
    tab = open_form(chief)
    save(tab, "2005-03-31")
    expect tab.texts(css(".field-error")) == [
      "The remark H2RA from 2004-05-10 would get a new reading with H2, "
        + "so the last day has to be before that.",
    ]

    save(tab, "2004-05-09")
    expect tab.count(css("dialog")) == 0 and last_day_of(ann, "H2") == "2004-05-09"
  })
}

test "a rewording that was undone doesn't stop a retirement, but does stop a correction" {
  play(() => {
    ((chief, _), (bo, _)) = (usual_station(), invited("bo", :chief))
    retiring = chief.open_tab("/codes/DRY")
    retiring.click("Retire")
    for meaning in [Meaning("drizzle"), "dry"] { reword_as(bo, "DRY", meaning) }
    retiring.click("Retire it")
    expect retiring.is_visible("Other · Retired") and history(chief, "DRY").size == 4

    correcting = open_form(chief)
    for meaning in [Meaning("helium"), "filled with hydrogen"] { reword_as(bo, "H2", meaning) }
    expect_refused(correcting, "2005-03-31", "H2 has changed since you opened this form.")
  })
}

test "a last day goes back once the remark that it reached is deleted, but the code stays locked" {
  play(() => {
    (chief, ann) = usual_station()
    id = save_as(ann, "PH2XQ", "2020-05-10")
    tab = open_form(chief)
    save(tab, "2025-03-31")
    tab.click("Confirm")
    delete_as(ann, id)

    tab.click("Correct last day")
    save(tab, "2003-06-30")
    expect tab.count(css("dialog")) == 0 and last_day_of(ann, "H2") == "2003-06-30"
    expect reword_as(chief, "H2", "helium") fails e and e.message.contains("once relied on H2")
    expect remove_as(chief, "H2") fails e and e.message.contains("once relied on H2")
  })
}

test "the chief isn't asked to confirm a day that hasn't come" {
  play(() => {
    (chief, ann) = usual_station()
    _ = save_as(ann, "H2RA", "2004-05-10")
    tab = open_form(chief)
    expect_refused(tab, "2027-03-02", "That day hasn't come yet.")
    expect tab.count(css(question)) == 0
  })
}
