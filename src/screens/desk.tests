import test_tabs { BrowserTab, css, open_tab }
import server/scenarios { becomes_true, wait }
import ../account { join_by_form, signed_in }
import ../main { play }
import ../overview
import ../testing/actions { add_code }
import ../testing/lookups { found }
import ../testing/stations { sample_station, usual_station }
import ../testing/tabs { tiles }

with scenarios, test_tabs

test "a remark is spelled out as it's typed" {
  play(() => {
    tab = sample_station().ann.open_tab("/")
    tab.type("Remark", "bln ok")
    expect tiles(tab) == (["BLN", "OK"], ["balloon", "normal release"])
    expect tab.texts(css(".finding .badge")) == ["Clear"]

    tab.type("Remark", "blnokx")
    expect tiles(tab) == (["BLN", "OK", "X"], ["balloon", "normal release", "Propose a meaning"])
    expect tab.texts(css(".finding .badge")) == ["Unexplained"]

    tab.type("Remark", "bln?")
    expect tab.count(css(".tiles")) == 0 and tab.has_text(css(".reader"), "1 to 60 characters")
  })
}

test "an ambiguous remark shows two readings, and marks where they differ" {
  play(() => {
    tab = sample_station().ann.open_tab("/")
    tab.type("Remark", "NONOSIGRA")
    expect tab.is_visible("It can be read in two ways.")
    expect tiles(tab, "One reading").0 == ["NO", "NO", "SIG", "RA"]
    expect tiles(tab, "Another reading").1 == ["no", "no significant change", "rain at launch"]
    expect tab.texts(css(".disputed code")) == ["NO", "SIG", "NOSIG"]

    tab.type("Remark", "NOSIGNOSIG")
    expect tab.has_text(css(".finding"), "more than two ways")
  })
}

test "a retired code is read in a remark from its own time" {
  play(() => {
    tab = sample_station().ann.open_tab("/")
    tab.type("Remark", "H2OK")
    expect tab.texts(css(".finding .badge")) == ["Unexplained"]
    tab.type("Log date (UTC)", "2003-06-30")
    expect tiles(tab).1 == ["filled with hydrogen", "normal release"] and tab.is_visible("retired")
  })
}

test "with no date and no choice, a remark is read as of today, and isn't saved" {
  play(() => {
    (_, ann) = usual_station()
    tab = ann.open_tab("/")
    tab.type("Remark", "H2RA")
    tab.type("Log date (UTC)", "1998-04-02")
    expect tab.texts(css(".finding .badge")) == ["Clear"]

    tab.type("Log date (UTC)", "")
    expect tab.texts(css(".finding .badge")) == ["Unexplained"]
    tab.click("Save to the log")
    expect found(ann) == []

    tab.type("Log date (UTC)", "1998-04-03")
    expect tab.texts(css(".finding .badge")) == ["Clear"]
  })
}

test "the desk shows the latest remarks, the count of each verdict and the commonest gaps" {
  play(() => {
    tab = sample_station().ann.open_tab("/")
    tab.type("Remark", "gw ok")
    tab.type("Log date (UTC)", "2027-01-05")
    tab.type("Flight or note", "Flight 9")
    tab.click("Save to the log")

    expect (tab.value("Remark"), tab.value("Flight or note")) == ("", "")
    expect tab.value("Log date (UTC)") == "2027-01-05" and tab.is_focused("Remark")
    expect tab.texts(css(".latest .words"))[..2]
      == ["[GW?] · normal release", "rain at launch · icing on the sonde · burst early"]
    expect tab.texts(css(".latest small"))[0] == "Jan 5, 2027 · Ann · Flight 9"
    expect tab.texts(css(".latest .badge"))[..2] == ["Unexplained", "Clear"]
    expect tab.texts(css(".tally strong")) == ["3", "0", "1", "5"]
    expect tab.attribute(css(".share-bar"), "viewBox") == "0 0 9 1"
    for (verdict, start, width) in [("clear", 0, 3), ("ambiguous", 3, 1), ("unexplained", 4, 5)] {
      part = css(".share-bar .is-{verdict}")
      expect tab.attribute(part, "x") == "{start}" and tab.attribute(part, "width") == "{width}"
    }

    expect tab.texts(css(".gaps code")) == ["GW", "GWXQ", "H2"]
    expect tab.texts(css(".gaps span")) == ["in 3 remarks", "in 1 remark", "in 1 remark"]
  })
}

test "a remark is still there after a look at one of its codes" {
  play(() => {
    tab = sample_station().ann.open_tab("/")
    tab.type("Remark", "H2OK")
    tab.type("Log date (UTC)", "2003-06-30")
    tab.click("filled with hydrogen")
    expect tab.address() == "/codes/H2"
    if each(true, false) { tab.back() } else { tab.click("Desk") }
    expect tab.value("Log date (UTC)") == "2003-06-30"
      and not tab.has_text(css("body"), "You had typed")
    expect tab.value("Remark") == "H2OK"
      and tiles(tab).1 == ["filled with hydrogen", "normal release"]
  })
}

test "a remark is still there after a reload" {
  play(() => {
    tab = signed_in("chief").open_tab("/")
    tab.type("Remark", "H2OK")
    tab.type("Log date (UTC)", "2003-06-30")
    tab.type("Flight or note", "Flight 9")
    tab.reload()
    expect ["Remark", "Log date (UTC)", "Flight or note"].map(label => tab.value(label))
      == ["H2OK", "2003-06-30", "Flight 9"]
  })
}

fn desk_before_midnight() -> BrowserTab {
  wait(14h + 55m)
  signed_in("chief").open_tab("/")
}

test "the date moves on at midnight once it has been set back to today" {
  play(() => {
    tab = desk_before_midnight()
    for logged_on in ["2003-06-30", "2027-03-01"] {
      tab.type("Remark", "OK")
      tab.type("Log date (UTC)", logged_on)
      tab.click("Save to the log")
    }

    wait(10m)
    expect tab.value("Log date (UTC)") == "2027-03-02"
  })
}

test "the date moves on at midnight under text that was left on the desk, unless it was typed" {
  play(() => {
    tab = desk_before_midnight()
    typed: Text? = each(none, "2027-03-01", "2027-02-28")
    expected = typed else "2027-03-02"
    tab.type("Remark", "OK")
    if typed is some(day) { tab.type("Log date (UTC)", day) }
    wait(10m)
    expect tab.value("Log date (UTC)") == expected
    tab.click("Save to the log")
    expect tab.value("Log date (UTC)") == expected
    expect signed_in("chief").send(Server.overview.of_log()).latest.map(it => "{it.logged_on}")
      == [expected]
  })
}

test "an empty desk's date moves on at midnight, and an untouched one has no draft to come back" {
  play(() => {
    tab = desk_before_midnight()
    was_used = each(false, true)
    if was_used {
      for text in ["OK", ""] { tab.type("Remark", text) }
    }

    wait(10m)
    expect tab.value("Log date (UTC)") == "2027-03-02"
    tab.reload()
    expect was_used or not tab.is_visible("Discard")
  })
}

test "a reading on the screen follows the chief's approvals" {
  play(() => {
    tab = open_tab("/")
    join_by_form(tab, "ann")
    expect tab.has_text(css("main"), "The code book is empty.")
    tab.type("Remark", "GW")
    add_code(signed_in("chief"), "GW", "squalls")
    expect becomes_true(15s, () => tiles(tab).1 == ["squalls"])

    open_tab("/").click("Sign out")
    expect tab.is_visible("Sign in") and not tab.is_visible("squalls")
  })
}

test "the date moves on at midnight in UTC, and tomorrow's is refused" {
  play(() => {
    tab = signed_in("chief").open_tab("/")
    expect tab.value("Log date (UTC)") == "2027-03-01"
    wait(15h + 1m)
    expect tab.value("Log date (UTC)") == "2027-03-02"

    tab.type("Remark", "OK")
    tab.type("Log date (UTC)", "2027-03-03")
    tab.click("Save to the log")
    expect tab.has_text(css(".reader"), "That day hasn't come yet.") and tab.value("Remark") == "OK"
  })
}

test "a remark is saved once, whatever the network does" {
  play(() => {
    chief = signed_in("chief")
    tab = chief.open_tab("/")
    tab.type("Remark", "OK")
    tab.set_network(each(:lost_request(1), :lost_reply(1), :repeat(5s)))
    tab.click("Save to the log")
    wait(45s)
    expect found(chief) == ["OK"] and tab.value("Remark") == ""
  })
}
