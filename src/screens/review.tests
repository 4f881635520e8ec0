import test_tabs { css }
import server/scenarios { becomes_true, wait }
import ../account { joined }
import ../codes
import ../decisions
import ../main { play }
import ../testing/actions { add_code, propose_as, save_as, settle_as, stakes }
import ../testing/lookups { standing, tally }
import ../testing/stations { log_day, sample_station, usual_station }

with scenarios, test_tabs

test "the list of proposals says what each would do" {
  play(() => {
    station = sample_station()
    for (letters, meaning) in [
      ("GW", "gusty"), ("NOICE", "noisy"), ("ZZ", "asleep"), ("QQ", "quiet"),
    ] {
      _ = propose_as(station.ann, letters, meaning)
    }

    add_code(station.chief, "QQ", "query")
    tab = station.chief.open_tab("/proposals")
    expect tab.texts(css("nav .badge")) == ["4"]
    expect tab.texts(css(".waiting code")) == ["GW", "NOICE", "ZZ", "QQ"]
    expect tab.texts(css(".waiting .badge")) == [
      "Explains 1",
      "Partly explains 1",
      "Makes 1 ambiguous",
      "Makes 1 ambiguous",
      "Changes no remark",
      "Its letters are taken",
    ]
    expect tab.texts(css("tbody code"))[..2] == ["QQ", "NOSIG"]
      and tab.count(css("tbody code")) == 11

    tab.click("Review QQ, quiet")
    expect tab.is_visible("It can't be approved. QQ is already in the book, as “query”.")
    expect not tab.is_visible("Approve") and tab.is_visible("Decline")
  })
}

test "a long list of proposals is in pages, and those that have ended can be searched" {
  play(() => {
    station = sample_station()
    for number in 1..=13 { _ = propose_as(station.ann, "GW", "gust {number}") }
    tab = station.chief.open_tab("/proposals")
    expect tab.texts(css(".waiting strong")) == List.filled_by(12, i => "gust {i + 1}")
    tab.click(css("[aria-label='Pages of waiting proposals'] button", text: "2"))
    expect tab.texts(css(".waiting strong")) == ["gust 13"]
    expect tab.texts(css(".waiting .badge"))[0] == "Explains 1"

    tab.type(css("input[type=search]"), "hydrogen")
    wait(2s)
    expect tab.texts(css("tbody td"))[..4] == ["H2", "filled with hydrogen", "Ann", "Approved"]
    expect tab.count(css("tbody code")) == 1

    tab.visit("/log/{station.ids[3]}")
    expect tab.count(css(".prospects li")) == 12 and tab.is_visible("And 1 more")
  })
}

test "an empty list of proposals says so" {
  play(() => {
    tab = joined("ann").open_tab("/proposals")
    expect tab.is_visible("Nothing is waiting.") and tab.is_visible("None has ended yet.")
  })
}

test "the chief sees each remark before and after, and has to confirm making one ambiguous" {
  play(() => {
    station = sample_station()
    _ = save_as(station.ann, "GWOK", "2027-02-20")
    tab = station.chief.open_tab("/proposals/{propose_as(station.ann, "GW", "gusty")}")
    expect tab.texts(css(".figures dd"))
      == ["2 remarks", "and part of 1", "1 remark", "", "5 remarks", ""]
    expect tab.texts(css(".impact h3")) == [
      "Unexplained now, and would become ambiguous (1)",
      "Would be explained (2)",
      "Would be partly explained (1)",
    ]
    expect tab.texts(css(".comparison header a"))
      == ["RAGWNOSIG", "GWOK", "GWBLNBST", "GWXQSIGLOST"]
    expect tab.texts(css(".before .words"))[1] == "[GW?] · normal release"
    expect tab.texts(css(".after .words"))[..3] == [
      "rain at launch · gusty · no · signal",
      "rain at launch · gusty · no significant change",
      "gusty · normal release",
    ]
    expect tab.texts(css(".verdicts .badge"))[..4]
      == ["Unexplained", "Ambiguous", "Unexplained", "Clear"]

    tab.click("Approve")
    expect tab.is_visible("Approve GW, and make 1 remark ambiguous?")
    tab.click("Cancel")
    expect not station.ann.send(Server.codes.whole_book()).codes.has("GW")
    tab.click("Approve")
    tab.click("Approve anyway")
    expect tab.is_visible("Approved by Station chief on Mar 1, 2027")
    expect station.ann.send(Server.codes.whole_book()).codes.has("GW")
  })
}

test "Approve is stopped once if a remark arrives while the chief is looking" {
  play(() => {
    station = sample_station()
    tab = station.chief.open_tab("/proposals/{propose_as(station.ann, "ZZ", "asleep")}")
    _ = save_as(station.ann, "ZZOK")
    expect becomes_true(15s, () => tab.is_visible("ZZOK"))
    tab.click("Approve")
    expect tab.has_text(css("body"), "has changed since")
    tab.click("Approve")
    expect tab.is_visible("See it in the code book")
  })
}

test "an approval that's overtaken by a remark it would spoil is refused" {
  play(() => {
    station = sample_station()
    tab = station.chief.open_tab("/proposals/{propose_as(station.ann, "OKRA", "lunch")}")
    tab.set_network(:late_request(2s))
    tab.click("Approve")
    _ = save_as(station.ann, "OKRA")
    wait(20s)
    expect tab.is_visible("Clear now, and would become ambiguous (1)")
    expect not station.ann.send(Server.codes.whole_book()).codes.has("OKRA")
  })
}

test "an observer can't decide, but can withdraw, and sees the chief's reply" {
  play(() => {
    station = sample_station()
    (first, second) =
      (propose_as(station.ann, "GW", "gusty"), propose_as(station.ann, "ZZ", "asleep"))
    tab = station.ann.open_tab("/proposals/{first}")
    expect not tab.is_visible("Approve") and not tab.is_visible("Decline")

    office = station.chief.open_tab("/proposals/{first}", browser: "office")
    expect not office.is_visible("Withdraw my proposal")
    office.type("Reply", "Use GUST.")
    office.click("Decline")
    expect becomes_true(15s, () => tab.is_visible("“Use GUST.”"))

    tab.visit("/proposals/{second}")
    tab.click("Withdraw my proposal")
    tab.click("Withdraw")
    expect tab.is_visible("Withdrawn by Ann on Mar 1, 2027")
  })
}

test "a remark that's ambiguous already is counted apart, and says that it has more readings" {
  play(() => {
    station = sample_station()
    tab = station.chief.open_tab("/proposals/{propose_as(station.ann, "RANO", "rain stopped")}")
    expect tab.texts(css(".figures dd"))
      == ["0 remarks", "", "0 remarks", "and add a reading to 1", "7 remarks", ""]
    expect tab.texts(css(".comparison .marked")) == ["RANO"]
    expect tab.texts(css(".after small")) == ["It has other readings too."]
    expect tab.count(css(".before small")) == 0
  })
}

test "the chief pages through a long review, and then approves it" {
  play(() => {
    station = sample_station()
    for number in 10..26 { _ = save_as(station.ann, "ZZ", "2027-01-{number}") }
    tab = station.chief.open_tab("/proposals/{propose_as(station.ann, "ZZ", "asleep")}")
    expect tab.count(css(".comparison")) == 15
    tab.click(css(".impact nav button", text: "2"))
    expect tab.texts(css(".comparison header small")) == ["Jan 10, 2027"]
    expect tab.texts(css(".impact h3")) == ["Would be explained (16)"]
    tab.click("Approve")
    expect tab.is_visible("See it in the code book")
  })
}

test "a settled remark that would gain a reading has its own count and group on each screen" {
  play(() => {
    (chief, ann) = usual_station()
    remark = save_as(ann, "RANOSIG", log_day)
    settle_as(ann, remark, "RA NO SIG")
    id = propose_as(joined("Bo"), "RANO", "the new code")
    tab = chief.open_tab("/proposals")
    expect tab.texts(css(".waiting .badge")) == ["Leaves 1 settled"]
    tab.visit("/log/{remark}")
    expect tab.texts(css(".prospects div"))
      == ["the new code would give it another reading, and it would stay settled"]

    for path in ["/propose?letters=RANO", "/proposals/{id}"] {
      tab.visit(path)
      expect tab.texts(css(".figures dt"))
        == ["Would explain", "Would make ambiguous", "Would stay settled", "Would not affect"]
      expect tab.texts(css(".figures strong")) == ["0", "0", "1", "0"]
      expect tab.texts(css(".impact h3")) == ["Would gain a reading, and stay settled (1)"]
      expect tab.texts(css(".verdicts .badge")) == ["Settled", "Settled"]
      expect tab.texts(css(".before code")) == ["RA", "NO", "SIG"]
      expect tab.texts(css(".after .brief-reading code")) == ["RA", "NO", "SIG"]
      expect tab.texts(css(".after .not-chosen code")) == ["RANO", "SIG"]
      expect tab.texts(css(".comparison .marked")) == ["RANO"]
    }

    tab.click("Approve")
    expect tab.is_visible("See it in the code book")
  })
}

test "in confirming, the chief keeps the clear remarks' readings or leaves them ambiguous" {
  play(() => {
    (chief, ann) = usual_station(["RY"])
    ids = ["RADRY", "RAD", "RADNOSIG", "RADRYNOSIG"].map(text => save_as(ann, text, log_day))
    tab = chief.open_tab("/proposals/{propose_as(ann, "RAD", "radar")}")
    tab.click("Approve")
    expect tab.texts(css("dialog h2")) == ["RAD would make 1 clear remark ambiguous"]
    expect tab.is_visible("It makes 1 unexplained remark ambiguous too, whichever you choose.")
    tab.click("Cancel")
    expect standing(ann, ids[0]) == "clear"

    (button, expected) = each(
      ("keep their readings", "RA DRY by Station chief (Kept when RAD was approved)"),
      ("leave them ambiguous", "ambiguous"),
    )
    tab.click("Approve")
    tab.click("Approve, and {button}")
    expect tab.is_visible("RAD is in the code book.") and tab.is_visible("See it in the code book")
    expect ids.map(id => standing(ann, id)) == [expected, "clear", "ambiguous", "ambiguous"]
  })
}

test "keeping readings from a review's first page settles those on every page" {
  play(() => {
    (chief, ann) = usual_station(["RY"])
    for number in 0..20 {
      _ = save_as(ann, if number < 17 { "RADRY" } else { "RA" }, log_day)
    }

    tab = chief.open_tab("/proposals/{propose_as(ann, "RAD", "radar")}")
    tab.click("Approve")
    expect tab.texts(css("dialog h2")) == ["RAD would make 17 clear remarks ambiguous"]
    expect not tab.has_text(css("dialog"), "unexplained")
    tab.click("Approve, and keep their readings")
    expect tally(ann) == ["3 clear", "17 settled"]
  })
}

test "keeping readings is stopped once if a listed remark is settled before the chief answers" {
  play(() => {
    (chief, ann) = usual_station(["RY"])
    ids = ["RADRY", "RADRYNOSIG"].map(text => save_as(ann, text, log_day))
    tab = chief.open_tab("/proposals/{propose_as(ann, "RAD", "radar")}")
    (is_asked_first, delay) = (each(true, false), each(0s, 20s))
    if is_asked_first { tab.click("Approve") }
    settle_as(ann, ids[1], "RA DRY NOSIG")
    wait(delay)
    if not is_asked_first { tab.click("Approve") }
    tab.click("Approve, and keep their readings")
    expect tab.has_text(css("body"), "changed since") and tally(ann) == ["1 clear", "1 settled"]

    expect becomes_true(15s, () => tab.is_visible("Would stay settled"))
    tab.click("Approve")
    tab.click("Approve, and keep their readings")
    expect tally(ann) == ["2 settled"]
  })
}

test "an unexplained remark that would only rely on the code has its own count and group" {
  play(() => {
    (chief, ann) = usual_station()
    ids = ["NOICEX", "RAOK"].map(text => save_as(ann, text, log_day))
    id = propose_as(ann, "NOICE", "noisy telemetry")
    tab = chief.open_tab("/proposals")
    expect tab.texts(css(".waiting .badge")) == ["Makes 1 rely on it"]
    tab.visit("/log/{ids[0]}")
    expect tab.texts(css(".prospects div"))
      == ["noisy telemetry would explain no more of it, but it would rely on that code"]

    for path in ["/propose?letters=NOICE", "/proposals/{id}"] {
      tab.visit(path)
      if tab.is_visible("Meaning") { tab.type("Meaning", "noisy telemetry") }
      expect tab.texts(css(".figures dt"))
        == ["Would explain", "Would make ambiguous", "Would only rely on it", "Would not affect"]
      expect tab.texts(css(".figures dd"))
        == ["0 remarks", "", "0 remarks", "", "1 remark", "and lock its meaning", "1 remark", ""]
      expect tab.texts(css(".impact h3")) == ["Would be explained no further, but rely on it (1)"]
      expect tab.texts(css(".comparison header a")) == ["NOICEX"]
      expect tab.texts(css(".before .words")) == ["no · icing · [X?]"]
      expect tab.texts(css(".after .words")) == ["noisy telemetry · [X?]"]
      expect not tab.is_visible("No saved remark would be affected.")
    }

    tab.click("Approve")
    expect tab.is_visible("See it in the code book")
  })
}

test "a remark that would read the same but lock the meaning is listed, and outdates a review" {
  play(() => {
    (chief, ann) = usual_station()
    ids = ["RADRYX", "RADRY"].map(text => save_as(ann, text, log_day))
    id = propose_as(ann, "AD", "advection")
    (tab, seen) = (chief.open_tab("/proposals/{id}"), stakes(chief, id))
    expect tab.texts(css(".comparison header a")) == ["RADRYX"]
    expect tab.texts(css(".comparison .words")) == ["rain · dry · [X?]", "rain · dry · [X?]"]
    expect tab.has_text(css(".group"), "Approving locks the meaning")

    _ = save_as(ann, "RADRYQ", log_day)
    expect chief.send(Server.decisions.approve(seen, "")) fails e
      and e.message.contains("has changed since you looked")

    tab.reload()
    tab.click("Approve")
    expect tab.is_visible("See it in the code book") and standing(ann, ids[1]) == "clear"
  })
}

test "a remark that would have three readings is shown with the one that the code adds" {
  play(() => {
    (chief, ann) = usual_station()
    _ = save_as(ann, "NOSIGRA", log_day)
    id = propose_as(ann, "SIGRA", "heavy shower")
    tab = chief.open_tab(each("/propose?letters=SIGRA", "/proposals/{id}"))
    expect tab.texts(css(".before code")) == ["NO", "SIG", "RA", "NOSIG", "RA"]
    expect tab.texts(css(".after code")) == ["NO", "SIG", "RA", "NO", "SIGRA"]
    expect tab.texts(css(".after small")) == ["It has other readings too."]
  })
}

test "so is the remark in a warning of a clash" {
  play(() => {
    (chief, _) = usual_station(["A", "BC", "C", "ABC"])
    tab = chief.open_tab("/propose?letters=AB")
    expect tab.texts(css(".outlook code")) == ["A", "BC", "AB", "C"]
  })
}

test "a proposal with every effect has a group for each, and its badges are in order" {
  play(() => {
    (chief, ann) = usual_station()
    add_code(chief, "A", "aloft")
    listed: List<Text> = ["SIGRA", "SIGRNOSIG", "NOSIGRA", "NOSIGRAOK", "SIGR", "SIGRX", "SIGRAX"]
    ids = (listed + ["RAOK"]).map(text => save_as(ann, text, log_day))
    settle_as(ann, ids[3], "NOSIG RA OK")
    _ = propose_as(ann, "SIGR", "signal restored")

    tab = chief.open_tab("/proposals")
    expect tab.texts(css(".waiting .badge")) == [
      "Explains 1",
      "Partly explains 1",
      "Makes 2 ambiguous",
      "Adds a reading to 1",
      "Leaves 1 settled",
      "Makes 1 rely on it",
    ]
    expect tab.texts(css(".waiting .success")) == ["Explains 1"]
    expect tab.texts(css(".waiting .warning")) == ["Makes 2 ambiguous", "Adds a reading to 1"]
    expect tab.texts(css(".waiting .primary")) == ["Leaves 1 settled"]

    tab.click("Review SIGR, signal restored")
    expect tab.texts(css(".impact h3")) == [
      "Clear now, and would become ambiguous (1)",
      "Unexplained now, and would become ambiguous (1)",
      "Ambiguous already, and would gain a reading (1)",
      "Would gain a reading, and stay settled (1)",
      "Would be explained (1)",
      "Would be partly explained (1)",
      "Would be explained no further, but rely on it (1)",
    ]
    expect tab.texts(css(".comparison header a")) == listed
    expect tab.texts(css(".figures dt")).last() == "Would not affect"
    expect tab.texts(css(".figures strong")).last() == "1"
  })
}
