// Several proposals of the same letters, which no screen may mix up.
import test_tabs { css }
import server/scenarios
import ../../share/book { Meaning }
import ../account { joined, signed_in }
import ../codes
import ../decisions
import ../main { play }
import ../proposals { Idea }
import ../state { Note }
import ../testing/actions { propose_as, save_as }
import ../testing/tabs { column }

with scenarios, test_tabs

test "the chief approves the later of two rivals, and the book has the meaning that they saw" {
  play(() => {
    _ = propose_as(joined("Ann"), "RA", "rain")
    _ = propose_as(joined("Bo"), "RA", "radar")
    chief = signed_in("chief")
    tab = chief.open_tab("/proposals")
    expect tab.texts(css(".waiting strong")) == ["rain", "radar"]
    expect tab.texts(css(".waiting small")).map(it => Text(it.cut(' ').0)) == ["Ann", "Bo"]

    for (meaning, author) in [("rain", "Ann"), ("radar", "Bo")] {
      tab.visit("/proposals")
      tab.click("Review RA, {meaning}")
      expect tab.texts(css("h1")) == [meaning]
      expect tab.is_visible("Other · Proposed by {author} on Mar 1, 2027")
    }

    tab.click("Approve")
    expect chief.send(Server.codes.whole_book()).codes["RA"].meaning == "radar"
  })
}

type Letters = ra | ok
type Author = ann | bo
data Drawn { letters: Letters, author: Author, is_declined: Bool }
type FewProposals = List<Drawn> where 2 <= it.size <= 5

// The claims stop at what the server sends, so this reads each screen that draws a proposal.
test "every screen draws each proposal with its own words and author" (drawn: FewProposals) {
  set_time_limit(2m)
  play(() => {
    (members, chief) = ([joined("ann"), joined("bo")], signed_in("chief"))
    remark = save_as(chief, "RAOK")
    var waiting = List<Row>(), ended = List<Row>()
    for number, it in drawn {
      (letters, meaning) = (it.letters.name.upper_ascii(), Meaning("meaning {number}"))
      idea = Idea { letters, meaning, reason: Note("for {meaning}") }
      id = members[Int(it.author)].send(Server.proposals.propose(idea))
      row = Row { link: "/proposals/{id}", letters, meaning, author: it.author.name }
      if it.is_declined {
        chief.send(Server.decisions.decline(id, ""))
        ended.insert(0, row)
      } else {
        waiting.push(row)
      }
    }

    tab = chief.open_tab("/proposals")
    expect tab.texts(css(".waiting code")) == waiting.map(it => it.letters)
    expect tab.texts(css(".waiting strong")) == waiting.map(it => it.meaning)
    expect tab.texts(css(".waiting small")).map(it => Text(it.cut(' ').0))
      == waiting.map(it => it.author)
    expect tab.texts(css("tbody code")) == ended.map(it => it.letters)
    expect column(tab, 2) == ended.map(it => it.meaning)
    expect column(tab, 3) == ended.map(it => it.author)
    for it in waiting {
      expect tab.attribute("Review {it.letters}, {it.meaning}", "href") == it.link
    }

    tab.visit("/log/{remark}")
    expect tab.texts(css(".prospects code")) == waiting.map(it => it.letters)
    expect tab.texts(css(".prospects a")) == waiting.map(it => it.meaning)

    for it in waiting + ended {
      tab.visit(it.link)
      expect tab.texts(css(".code-heading code")) == [it.letters]
      expect tab.texts(css("h1")) == [it.meaning] and tab.is_visible("“for {it.meaning}”")
      expect tab.is_visible("Other · Proposed by {it.author} on Mar 1, 2027")
    }
  })
}

data Row { link: Text, letters: Text, meaning: Text, author: Text }
