import test_tabs { css }
import server/scenarios
import ../main { play }
import ../testing/stations { sample_station }

with scenarios, test_tabs

test "an observer goes from a gap to a proposal, and sees its effect as they type" {
  play(() => {
    tab = sample_station().ann.open_tab("/")
    tab.type("Remark", "GWOK")
    tab.click("Propose GW")
    expect tab.value("Code") == "GW"
    expect tab.texts(css(".figures strong")) == ["1", "1", "5"]

    tab.type("Code", "no ice")
    tab.type("Meaning", "noisy signal")
    expect tab.texts(css(".figures strong")) == ["0", "1", "7"]
    expect tab.texts(css(".after .words")) == [
      "balloon · normal release · no · icing on the sonde",
      "balloon · normal release · noisy signal",
    ]

    tab.type("Topic", "instruments")
    tab.type("Why it's needed", "The new receiver hisses.")
    tab.click("Send to the chief")
    expect tab.texts(css(".code-heading code")) == ["NOICE"]
    expect tab.is_visible("Instruments · Proposed by Ann on Mar 1, 2027")
    expect tab.is_visible("“The new receiver hisses.”") and tab.is_visible("Waiting for the chief")
  })
}

test "letters that are taken or aren't shorthand are explained, and what was typed stays" {
  play(() => {
    tab = sample_station().ann.open_tab("/propose")
    tab.type("Code", "r?")
    expect tab.has_text(css(".alert"), "A code has 1 to 8 characters")
    tab.type("Code", "ra")
    tab.type("Meaning", "radar")
    expect tab.texts(css(".alert")) == ["RA is already in the book, as “rain at launch”."]

    tab.click("Send to the chief")
    expect tab.has_text(css("form"), "RA is already in the book")
      and tab.value("Meaning") == "radar"
  })
}

test "a retired code is proposed again with its old meaning" {
  play(() => {
    tab = sample_station().ann.open_tab("/propose?letters=H2")
    expect tab.value("Topic") == "ground"
    tab.click("Use that meaning")
    expect tab.texts(css(".comparison header a")) == ["H2OK"]
    tab.click("Send to the chief")
    expect tab.texts(css("h1")) == ["filled with hydrogen"]
  })
}

test "a code that changes no saved remark is still shown to clash with the codes in use" {
  play(() => {
    tab = sample_station().ann.open_tab("/propose?letters=OKRA")
    expect tab.is_visible("No saved remark would be affected.")
    expect tab.texts(css(".outlook .words")) == ["normal release · rain at launch", "the new code"]

    tab.type("Code", "GW")
    expect tab.has_text(css(".outlook"), "can't be mistaken")

    // H2 is retired, so it's only in remarks from old log books.
    tab.type("Code", "H2OK")
    expect tab.has_text(css(".outlook"), "only in a remark dated up to Jun 30, 2003")
  })
}

test "a half-written proposal is still there after a look at one of its remarks" {
  play(() => {
    tab = sample_station().ann.open_tab("/propose?letters=GW")
    tab.type("Meaning", "gusty wind")
    tab.click("GWBLNBST")
    tab.back()
    expect (tab.value("Code"), tab.value("Meaning")) == ("GW", "gusty wind")
  })
}
