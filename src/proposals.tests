import server/scenarios { TestClient }
import ./account { joined, signed_in }
import ./decisions
import ./main { play }
import ./reviews
import ./testing/actions { approve, propose_as }

with scenarios

fn endings(member: TestClient) -> List<Text> {
  member.send(Server.proposals.ended(Query {})).rows.map(it => {
    outcome =
      member.send(Server.reviews.one(it.id, 1)).proposal.outcome else panic("it's still waiting")
    "{it.letters} ({it.meaning}) {it.ending.name} by {outcome.by}"
  })
}

test "a proposal is approved, declined or withdrawn, and that's final" {
  play(() => {
    (ann, chief) = (joined("ann"), signed_in("chief"))
    ids = ["bln", "ICE", "o k"].map(letters => propose_as(ann, letters, " something "))
    expect endings(ann).is_empty()
    ann.send(Server.proposals.withdraw(ids[2]))
    approve(chief, ids[0])
    chief.send(Server.decisions.decline(ids[1], ""))
    expect endings(ann) == [
      "ICE (something) declined by Station chief",
      "BLN (something) approved by Station chief",
      "OK (something) withdrawn by ann",
    ]

    expect approve(chief, ids[2]) fails e and e.message == "OK has already been withdrawn."
    expect approve(chief, ids[1]) fails e and e.message == "ICE has already been declined."
    expect ann.send(Server.proposals.withdraw(ids[0])) fails e
      and e.message == "BLN has already been approved."
  })
}

test "only the chief decides, and only the author withdraws" {
  play(() => {
    (ann, bo, chief) = (joined("ann"), joined("bo"), signed_in("chief"))
    id = propose_as(ann, "BLN", "balloon")
    expect approve(ann, id) fails e and e.kind is :forbidden
    expect bo.send(Server.decisions.decline(id, "")) fails e and e.kind is :forbidden
    for other in [bo, chief] {
      expect other.send(Server.proposals.withdraw(id)) fails e and e.kind is :forbidden
    }
  })
}

test "of two meanings that are proposed for one code, only one gets into the book" {
  play(() => {
    (ann, chief) = (joined("ann"), signed_in("chief"))
    (rain, radar) = (propose_as(ann, "RA", "rain"), propose_as(ann, "RA", "radar"))
    expect propose_as(chief, "ra", "rain ") fails e and e.message.contains("proposed already")

    approve(chief, rain)
    taken = "RA is already in the book, as “rain”."
    expect approve(chief, radar) fails e and e.message == taken
    expect propose_as(ann, "RA", each("rain", "radio")) fails e and e.message == taken
  })
}

test "a code has to be shorthand" {
  play(() => {
    ann = joined("ann")
    for letters in ["", " ", "R.A", "ABCDEFGHI"] {
      expect propose_as(ann, letters, "rain") fails e and e.field == "letters"
    }
  })
}

fn ended_letters(member: TestClient, query: Query) -> List<Text> {
  member.send(Server.proposals.ended(query)).rows.map(it => it.letters)
}

test "the proposals that have ended can be paged, sorted, searched and filtered" {
  play(() => {
    (ann, bo, chief) = (joined("ann"), joined("Bo"), signed_in("chief"))
    approve(chief, propose_as(chief, "RA", "rain"))
    bo.send(Server.proposals.withdraw(propose_as(bo, "ZZ", "asleep")))
    chief.send(Server.decisions.decline(propose_as(ann, "CB", "Thunder"), ""))
    _ = propose_as(ann, "GW", "gusty rain")

    expect ended_letters(ann, Query { page_size: 2 }) == ["CB", "ZZ"]
    expect ended_letters(ann, Query { page_size: 2, page: 2 }) == ["RA"]
    expect ended_letters(ann, Query { sort: "letters" }) == ["CB", "RA", "ZZ"]
    expect ended_letters(ann, Query { sort: "meaning" }) == ["ZZ", "RA", "CB"]
    expect ended_letters(ann, Query { sort: "author" }) == ["CB", "ZZ", "RA"]
    expect ended_letters(ann, Query { sort: "-ending" }) == ["ZZ", "CB", "RA"]
    expect ended_letters(ann, Query { search: each("Rain", "station approved") }) == ["RA"]
    expect ended_letters(ann, Query { filter: "ending:withdrawn" }) == ["ZZ"]
  })
}
