import test_tabs { css }
import server/scenarios { becomes_true }
import ../account { joined, signed_in }
import ../main { play }
import ../testing/actions { add_code, correct_as, entry, save_as }
import ../testing/stations { sample_station }
import ../testing/tabs { column }

with scenarios, test_tabs

test "the code book counts the remarks that rely on each code" {
  play(() => {
    station = sample_station()
    _ = save_as(station.ann, "BSTBST")
    tab = station.ann.open_tab("/codes")
    expect tab.is_visible("9 codes in use, and 1 retired")
    expect column(tab, 1) == ["BLN", "BST", "H2", "ICE", "LOST", "NO", "NOSIG", "OK", "RA", "SIG"]
    expect column(tab, 5) == ["3", "3", "1", "2", "1", "3", "2", "3", "3", "3"]
    expect [2, 3, 4].map(number => column(tab, number)[2])
      == ["filled with hydrogen", "Ground", "Retired"]
  })
}

test "an empty code book says so" {
  play(() => {
    expect joined("ann").open_tab("/codes").is_visible("No code has been approved yet.")
  })
}

test "an observer sees a code's remarks and history, but no buttons to change it" {
  play(() => {
    tab = sample_station().ann.open_tab("/codes")
    tab.click("H2")
    expect tab.has_text(
      css(".standing"),
      "It reads remarks dated up to Jun 30, 2003, and none after.",
    )
    expect column(tab, 3) == ["Apr 2, 1998"]
    expect tab.texts(css(".history span"))
      == ["Retired, with 2003-06-30 as its last day", "Approved as “filled with hydrogen”"]
    expect not tab.is_visible(each("Edit", "Retire", "Remove"))
  })
}

test "a code with a sign in it has a page too" {
  play(() => {
    station = sample_station()
    letters = each("RA+", "N/A", "-", "/")
    add_code(station.chief, letters, "with a sign")
    tab = station.ann.open_tab("/codes")
    tab.click(letters)
    tab.reload()
    expect tab.texts(css(".code-heading code")) == [letters]
  })
}

test "the chief can retire a code that's relied on, but not from before its last remark" {
  play(() => {
    tab = sample_station().chief.open_tab("/codes/ICE")
    expect not tab.is_visible("Remove")
    tab.click("Retire")
    expect tab.value("Last day (UTC)") == "2027-03-01"
    tab.type("Last day (UTC)", "2027-02-09")
    tab.click("Retire it")
    expect tab.has_text(css("dialog"), "A remark from 2027-02-10 relies on ICE")

    tab.type("Last day (UTC)", "2027-02-10")
    tab.click("Retire it")
    expect tab.is_visible("Weather · Retired")
      and tab.texts(css("tbody .badge")) == ["Clear", "Clear"]
  })
}

test "the chief rewords and removes a code that nothing relies on" {
  play(() => {
    chief = sample_station().chief
    add_code(chief, "ZZ", "aslepe")
    tab = chief.open_tab("/codes/ZZ")
    tab.click("Edit")
    tab.type("Meaning", "asleep")
    tab.click("Save")
    expect tab.texts(css("h1")) == ["asleep"]

    tab.click("Remove")
    tab.click("Remove it")
    expect tab.is_visible("ZZ has been removed from the book")
      and tab.count(css(".history li")) == 3
  })
}

test "a code that no remark relies on now says that one once did, and stays locked" {
  play(() => {
    (ann, chief) = (joined("ann"), signed_in("chief"))
    add_code(chief, "RA", "rain")
    id = save_as(ann, "RA", "2020-01-01")
    tab = chief.open_tab("/codes/RA")
    expect tab.texts(css(".standing li")) == ["The log relies on it, so its meaning can't change."]

    correct_as(chief, id, entry("X", "2020-01-01"))
    tab.visit("/codes")
    expect column(tab, 5) == ["0"]
    tab.click("RA")
    expect tab.texts(css(".standing li"))
      == ["A remark once relied on it, so its meaning can't change."]
    expect not tab.is_visible(each("Remove", "Remarks that rely on it"))

    tab.click("Edit")
    expect tab.has_text(css("dialog"), "A remark once relied on this meaning")
    expect tab.attribute("Meaning", "readonly") is not none
    tab.type("Topic", "weather")
    tab.click("Save")
    tab.click("Retire")
    tab.type("Last day (UTC)", "2019-01-01")
    tab.click("Retire it")
    expect tab.texts(css("h1")) == ["rain"] and tab.is_visible("Weather · Retired")
  })
}

test "a meaning locks while it's being edited, once a remark relies on it" {
  play(() => {
    station = sample_station()
    add_code(station.chief, "ZZ", "asleep")
    tab = station.chief.open_tab("/codes/ZZ")
    tab.click("Edit")
    tab.type("Meaning", "zigzag")
    _ = save_as(station.ann, "ZZ")
    expect becomes_true(15s, () => tab.has_text(css("dialog"), "only the topic can change"))
    expect tab.value("Meaning") == "asleep"

    tab.type("Topic", "ground")
    tab.click("Save")
    expect tab.texts(css("h1")) == ["asleep"] and tab.is_visible("Ground · In use")
  })
}
