import test_tabs { css }
import extra/data_table { Query }
import server/scenarios { wait }
import ../account { joined }
import ../main { play }
import ../testing/actions { correct_as, entry, propose_as }
import ../testing/lookups { found }
import ../testing/stations { sample_station }
import ../testing/tabs { column, tiles }

with scenarios, test_tabs

test "the log lists each remark with its reading, and can be searched" {
  play(() => {
    tab = sample_station().ann.open_tab("/log")
    expect tab.texts(css("tbody .badge")) == [
      "Unexplained", "Unexplained", "Unexplained", "Unexplained", "Ambiguous", "Clear", "Clear",
      "Clear",
    ]
    expect column(tab, 3)[0] == "Feb 15, 2027" and column(tab, 4)[7] == "From log book 14"

    tab.type(css("input[type=search]"), "hydrogen")
    wait(2s)
    expect tab.texts(css("tbody .words")) == ["filled with hydrogen · balloon · normal release"]
  })
}

test "a remark is found by whatever its row says" {
  play(() => {
    station = sample_station()
    tab = station.ann.open_tab("/log")
    texts = found(station.ann)

    // The verdict has a filter instead.
    for cells in [
      tab.texts(css("tbody .split-line:first-child .words")),
      column(tab, 3),
      column(tab, 4),
      column(tab, 5),
    ] {
      for row, text in texts {
        expect found(station.ann, Query { search: cells[row] }).has(text)
      }
    }
  })
}

test "the desk's count of ambiguous remarks leads to them, and each to its readings" {
  play(() => {
    tab = sample_station().ann.open_tab("/")
    tab.click(css(".tally .is-ambiguous a"))
    expect tab.texts(css("tbody .words"))
      == ["rain at launch · no · signal", "rain at launch · no significant change"]

    tab.click("Open RANOSIG")
    expect tab.is_visible("Thursday, February 11, 2027 · Flight 83")
    expect tiles(tab, "Another reading").0 == ["RA", "NOSIG"]
  })
}

test "an empty log says so" {
  play(() => {
    expect joined("ann").open_tab("/log").is_visible("No remarks have been saved yet.")
  })
}

test "a remark lists the proposals that would change it, and only its author can correct it" {
  play(() => {
    station = sample_station()
    for (letters, meaning) in [
      ("GW", "gusty"), ("ZZ", "asleep"), ("BLNBST", "popped"), ("GWBLN", "blown"),
    ] {
      _ = propose_as(station.ann, letters, meaning)
    }

    tab = joined("bo").open_tab("/log/{station.ids[3]}")
    expect tab.texts(css(".prospects div")) == [
      "gusty would explain it",
      "popped would explain no more of it, but it would rely on that code",
      "blown would explain it",
    ]
    expect not tab.is_visible("Correct") and not tab.is_visible("Delete")
  })
}

test "the chief corrects a remark, seeing how it would read, and then deletes it" {
  play(() => {
    station = sample_station()
    tab = station.chief.open_tab("/log/{station.ids[3]}")
    tab.click("Correct")
    tab.type("Remark", "rablnbst")
    expect tiles(tab).1 == ["rain at launch", "balloon", "burst early"]
    tab.click("Save the correction")
    expect tab.texts(css("h1")) == ["RABLNBST"]
    expect tab.is_visible("Saved by Ann on Mar 1, 2027. Corrected by Station chief on Mar 1, 2027.")

    tab.click("Delete")
    tab.click("Delete it")
    expect tab.address() == "/log" and not found(station.ann).has("RABLNBST")
    tab.visit("/log/{station.ids[3]}")
    expect tab.is_visible("That remark isn't in the log. It may have been deleted.")
  })
}

test "a correction doesn't overwrite someone else's until the person says so" {
  play(() => {
    station = sample_station()
    tab = station.ann.open_tab("/log/{station.ids[6]}")
    tab.click("Correct")
    tab.type("Remark", "RAOK")
    correct_as(station.chief, station.ids[6], entry("BLNOK", "2027-02-15"))
    tab.click("Save the correction")
    expect tab.has_text(css("form"), "This changed to “BLNOK” while you were editing")
    expect found(station.ann)[0] == "BLNOK"
  })
}
