// The example in README.md, press by press.
import test_tabs { BrowserTab, css }
import server/scenarios
import ../account { signed_in }
import ../main { play }
import ../testing/tabs { tiles }

with scenarios, test_tabs

fn propose(tab: BrowserTab, letters: Str, meaning: Str) {
  tab.click("Code book")
  tab.click("Propose a code")
  tab.type("Code", letters)
  tab.type("Meaning", meaning)
  tab.click("Send to the chief")
}

test "on a new station, a remark is explained by three codes, and keeps its reading past a fourth" {
  play(() => {
    tab = signed_in("chief").open_tab("/")
    tab.type("Remark", "NOSIGRA")
    tab.click("Save to the log")
    expect tab.texts(css(".latest .badge")) == ["Unexplained"]

    for (letters, meaning) in [("NO", "no"), ("SIG", "signal"), ("RA", "rain")] {
      propose(tab, letters, meaning)
      tab.click("Approve")
    }

    tab.click("Desk")
    expect tab.texts(css(".latest .badge")) == ["Clear"]
    expect tab.texts(css(".latest .words")) == ["no · signal · rain"]

    propose(tab, "NOSIG", "no significant change")
    expect tab.texts(css(".impact h3")) == ["Clear now, and would become ambiguous (1)"]
    expect tab.texts(css(".comparison header a")) == ["NOSIGRA"]
    expect tab.texts(css(".after .words")) == ["no · signal · rain", "no significant change · rain"]
    tab.click("Approve")
    tab.click("Approve, and keep their readings")

    tab.click("Desk")
    tab.click("Open NOSIGRA")
    expect tab.texts(css(".finding .badge")) == ["Settled"]
    expect tiles(tab, "Chosen reading").0 == ["NO", "SIG", "RA"]
    expect tab.texts(css(".settlement .reason")) == ["“Kept when NOSIG was approved”"]
  })
}
