// Several proposals of the same letters, which no screen may mix up.
import test_tabs { css }
import server/scenarios
import ../account { joined, signed_in }
import ../codes
import ../main { play }
import ../proposals { propose_as }

with scenarios, test_tabs

test "the chief approves the later of two rivals, and the book has the meaning that they saw" {
  play(() => {
    _ = propose_as(joined("Ann"), "RA", "rain")
    _ = propose_as(joined("Bo"), "RA", "radar")
    chief = signed_in("chief")
    tab = chief.open_tab("/proposals")
    expect tab.texts(css(".waiting strong")) == ["rain", "radar"]
    expect tab.texts(css(".waiting small")).map(it => Text(it.cut(' ').0)) == ["Ann", "Bo"]

    for (meaning, author) in [("rain", "Ann"), ("radar", "Bo")] {
      tab.visit("/proposals")
      tab.click("Review RA, {meaning}")
      expect tab.texts(css("h1")) == [meaning]
      expect tab.is_visible("Other · Proposed by {author} on Mar 1, 2027")
    }

    tab.click("Approve")
    expect chief.send(Server.codes.whole_book()).codes["RA"].meaning == "radar"
  })
}
