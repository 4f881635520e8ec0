// Choosing a reading at the desk, as a remark is saved.
import test_tabs { BrowserTab, css }
import server/scenarios { TestClient, becomes_true, wait }
import ../main { play }
import ../overview
import ../testing/actions { add_code, correct_last_day_as, retire_as }
import ../testing/lookups { standing }
import ../testing/stations { log_day, usual_station }
import ../testing/tabs { tiles }

with scenarios, test_tabs

// How each saved remark stands, latest first.
fn saved(member: TestClient) -> List<Text> {
  member.send(Server.overview.of_log()).latest.map(it => standing(member, it.id))
}

fn type_and_choose(tab: BrowserTab, text: Str, codes: Str) {
  tab.type("Remark", text)
  tab.click("Choose its reading")
  tab.click("Choose {codes}")
}

test "on a phone, Ann chooses one of over a trillion readings, and typed spaces choose nothing" {
  play(() => {
    (_, ann) = usual_station(["A", "AA"])
    tab = ann.open_tab("/")
    tab.resize(390, 800)
    tab.type("Log date (UTC)", log_day)
    tab.type("Remark", "A".repeat(60))
    tab.click("Choose its reading")
    tab.click("Next code A")

    // It's one of the two that are shown by now, but she may also go on a code at a time.
    for _ in 0..each(0, 29) { tab.click("Next code AA") }
    meant = "A {"AA ".repeat(29)}A"
    tab.click("Choose {meant}")
    expect tiles(tab, "Chosen reading").0.join(" ") == meant and saved(ann) == []
    tab.click("Save to the log")

    tab.type("Remark", "ra no sig")
    tab.click("Save to the log")
    expect saved(ann) == ["ambiguous", "{meant} by Ann ()"]
  })
}

test "only an ambiguous remark is offered a choice, which isn't carried over to the next" {
  play(() => {
    (_, ann) = usual_station()
    tab = ann.open_tab("/")
    for text in ["", "RA", "RAX", "RA?"] {
      tab.type("Remark", text)
      expect not tab.is_visible("Choose its reading")
    }

    type_and_choose(tab, "RANOSIG", "RA NO SIG")
    tab.type("Reason", "x".repeat(201))
    tab.click("Save to the log")
    expect tab.is_visible("Keep this to 200 characters.") and saved(ann) == []
    tab.type("Reason", "Steady all day")
    tab.click("Choose another")
    tab.click("Choose RA NOSIG")
    tab.click("Save to the log")
    tab.type("Remark", "RANOSIG")
    tab.click("Save to the log")
    type_and_choose(tab, "RANOSIG", "RA NO SIG")
    tab.click("Save to the log")
    expect saved(ann) == ["RA NO SIG by Ann ()", "ambiguous", "RA NOSIG by Ann (Steady all day)"]
  })
}

test "a choice is dropped when it's taken back, or no longer fits the letters or the date" {
  play(() => {
    (chief, ann) = usual_station(["RANO"])
    retire_as(chief, "RANO", "2019-12-31")
    tab = ann.open_tab("/")
    tab.type("Log date (UTC)", "2019-12-31")
    type_and_choose(tab, "RANOSIG", "RANO SIG")
    tab.type("Reason", each("", "x".repeat(201)))
    match each(1, 2, 3) {
      1 => tab.click("Leave it ambiguous")
      2 => tab.type("Log date (UTC)", log_day)
      else => for text in ["RANOSI", "RANOSIG"] { tab.type("Remark", text) }
    }

    expect tab.texts(css(".finding .badge")) == ["Ambiguous"]
    tab.click("Save to the log")
    expect saved(ann) == ["ambiguous"]
  })
}

test "a choice and its reason are still there after a reload, or a look at one of its codes" {
  play(() => {
    (_, ann) = usual_station()
    tab = ann.open_tab("/")
    type_and_choose(tab, "RANOSIG", "RA NO SIG")
    tab.type("Reason", "Receiver was down")
    wait(2s)
    if each(true, false) {
      tab.reload()
    } else {
      tab.click("signal")
      tab.back()
    }

    expect tiles(tab, "Chosen reading").0 == ["RA", "NO", "SIG"]
    tab.click("Save to the log")
    expect saved(ann) == ["RA NO SIG by Ann (Receiver was down)"]
  })
}

// Ann's desk, with a choice that takes the retired H2.
fn steady_desk(ann: TestClient) -> BrowserTab {
  tab = ann.open_tab("/")
  tab.type("Log date (UTC)", "1998-04-02")
  type_and_choose(tab, "NOSIGH2", "NOSIG H2")
  tab.type("Reason", "Steady all day")
  tab
}

// A date field has no value while its day is 0.
test "a choice and its reason outlast a date that's unfinished for a moment" {
  play(() => {
    (_, ann) = usual_station()
    tab = steady_desk(ann)
    tab.type("Log date (UTC)", "")
    wait(2s)
    if each(false, true) { tab.reload() }
    tab.type("Log date (UTC)", "1998-04-03")
    tab.click("Save to the log")
    expect saved(ann) == ["NOSIG H2 by Ann (Steady all day)"]
    expect "{ann.send(Server.overview.of_log()).latest[0].logged_on}" == "1998-04-03"
  })
}

test "the desk says that it has dropped a choice, and quotes the reason until the remark is saved" {
  play(() => {
    (_, ann) = usual_station()
    tab = steady_desk(ann)
    tab.type("Log date (UTC)", "2004-04-02")
    expect tab.texts(css(".dropped span")) == [
      "Your earlier choice, NOSIG H2, was dropped because it no longer fitted the letters and the date. "
        + "Its reason was “Steady all day”.",
    ]

    tab.click("Save to the log")
    expect saved(ann) == ["unexplained"] and tab.count(css(".dropped")) == 0
  })
}

test "a choice is dropped with no key pressed, once a corrected last day takes its code away" {
  play(() => {
    (chief, ann) = usual_station()
    tab = steady_desk(ann)
    correct_last_day_as(chief, "H2", "1997-12-31")
    expect becomes_true(15s, () => tab.texts(css(".finding .badge")) == ["Unexplained"])
    expect tab.has_text(css(".dropped"), "Your earlier choice, NOSIG H2, was dropped")
    expect tab.has_text(css(".dropped"), "Its reason was “Steady all day”.")
  })
}

test "a dropped choice that had no reason quotes none, and doesn't come back with its letters" {
  play(() => {
    tab = usual_station().1.open_tab("/")
    type_and_choose(tab, "NOSIGRA", "NO SIG RA")
    tab.type("Remark", "NOSIGOK")
    expect tab.texts(css(".dropped span")) == [
      "Your earlier choice, NO SIG RA, was dropped because it no longer fitted the letters and the date.",
    ]

    tab.click("Dismiss")
    tab.type("Remark", "NOSIGRA")
    expect tab.texts(css(".finding .badge")) == ["Ambiguous"] and tab.count(css(".dropped")) == 0
    expect tab.is_visible("Choose its reading")
  })
}

table Typing | label: Str       | text: Str {
  unfinished | "Log date (UTC)" | ""
  year_begun | "Log date (UTC)" | "0001-04-02"
  last_day   | "Log date (UTC)" | "2003-06-30"
  next_day   | "Log date (UTC)" | "2003-07-01"
  note       | "Flight or note" | "Flight 9"
  letters    | "Remark"         | "NOSIG"
}

// H2 is in the chosen reading, in the only other one, or in neither.
test "whatever is typed at the desk, a choice stays while it fits, and is then quoted" {
  set_time_limit(2m)
  play(() => {
    (chief, ann) = usual_station()
    add_code(chief, "H2RA", "hydrogen in rain")
    (text, codes) = each(("H2RA", "H2 RA"), ("H2RA", "H2RA"), ("NOSIGRA", "NO SIG RA"))
    reason = each("Steady all day", "x".repeat(201))
    tab = ann.open_tab("/")
    for first in Typing.all {
      for second in Typing.all {
        tab.type("Log date (UTC)", "1998-04-02")
        type_and_choose(tab, text, codes)
        tab.paste("Reason", reason)

        var fits = true
        for typing in [first, second] {
          tab.type(typing.label, typing.text)
          if typing is :letters or (typing is :next_day and text == "H2RA") { fits = false }
          if fits {
            tab.click("Choose another")
            tab.click("Choose {codes}")
            expect tiles(tab, "Chosen reading").0.join(" ") == codes
              and tab.value("Reason") == reason
            expect tab.count(css(".dropped")) == 0
          } else {
            expect tab.texts(css(".finding .badge")) != ["Settled"]
            expect tab.count(css(".dropped"), showing: "“{reason}”") == 1
          }
        }

        tab.click(if fits { "Leave it ambiguous" } else { "Dismiss" })
      }
    }
  })
}
