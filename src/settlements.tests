import extra/data_table { Query }
import server/scenarios { kill, start }
import ./account { joined }
import ./codes
import ./logbook
import ./main { play }
import ./remarks { Entry, NewEntry }
import ./testing/actions {
  choice, correct_as, entry, look_at, new_entry, remove_as, reopen_as, retire_as, reword_as,
  save_as, settle_as,
}
import ./testing/lookups { found, spaced, standing, tally }
import ./testing/stations { log_day, usual_station }

with scenarios

test "its author or the chief settles a remark, chooses again and reopens it" {
  play(() => {
    ((chief, ann), bo) = (usual_station(), joined("Bo"))
    id = save_as(ann, "RANOSIG", log_day)
    expect found(ann, Query { search: "change" }) == ["RANOSIG"]
    expect settle_as(bo, id, "RA NO SIG") fails e and e.kind is :forbidden

    settle_as(ann, id, "RA NO SIG", "Receiver was down")
    kill()
    start([])
    expect standing(bo, id) == "RA NO SIG by Ann (Receiver was down)"
    page = bo.send(Server.logbook.one(id))
    expect page.reading is :settled(_, other) and spaced(other) == "RA NOSIG"
    expect page.last_correction is none and tally(bo) == ["1 settled"]
    expect found(bo, Query { search: "signal" }) == ["RANOSIG"]
    expect found(bo, Query { search: "change" }) == []
    expect found(bo, Query { filter: "verdict:settled" }) == ["RANOSIG"]
    for other in ["clear", "ambiguous"] {
      expect found(bo, Query { filter: "verdict:{other}" }) == []
    }

    expect settle_as(bo, id, "RA NOSIG") fails e and e.kind is :forbidden
    expect reopen_as(bo, id) fails e and e.kind is :forbidden
    settle_as(chief, id, "RA NOSIG")
    expect standing(bo, id) == "RA NOSIG by Station chief ()"
    reopen_as(ann, id)
    expect standing(bo, id) == "ambiguous" and tally(bo) == ["1 ambiguous"]
    expect reopen_as(ann, id) fails e and e.message == "RANOSIG isn't settled."
  })
}

test "only an ambiguous remark can be settled, and only as one of its readings" {
  play(() => {
    (chief, ann) = usual_station(["RANO"])
    retire_as(chief, "RANO", "2019-12-31")
    ids = ["RA", "RAX", "RANOSIG"].map(text => save_as(ann, text, log_day))
    expect settle_as(ann, ids[0], "RA") fails e and e.message.contains("isn't ambiguous")
    expect settle_as(ann, ids[1], "RA X") fails e and e.message.contains("isn't ambiguous")
    for codes in ["RA NO", "NO SIG RA", "RAN OSIG", "RANO SIG", "ra no sig", ""] {
      expect settle_as(ann, ids[2], codes) fails e and e.message.contains("isn't one of")
    }

    expect tally(ann) == ["1 clear", "1 ambiguous", "1 unexplained"]
  })
}

test "a remark is saved with its chosen reading, or not at all if that isn't one" {
  play(() => {
    (_, ann) = usual_station()
    for (text, codes) in [
      ("RA", "RA"), ("RAX", "RA X"), ("RANOSIG", "NO SIG RA"), ("RANOSIG", ""),
    ] {
      wrong = NewEntry { ..new_entry(text), choice: choice(codes) }
      expect ann.send(Server.remarks.save(wrong)) fails e and e.kind is :invalid
    }

    right = NewEntry { ..new_entry("ra no sig"), choice: choice("RA NOSIG", "Steady") }
    expect standing(ann, ann.send(Server.remarks.save(right))) == "RA NOSIG by Ann (Steady)"
    expect tally(ann) == ["1 settled"]
  })
}

test "correcting its letters or its date ends a settlement for good, but not its note" {
  play(() => {
    (_, ann) = usual_station()
    id = save_as(ann, "RANOSIG", log_day)
    settle_as(ann, id, "RA NO SIG")
    correct_as(ann, id, Entry { ..entry("ra nosig", log_day), note: "Flight 9" })
    expect standing(ann, id) == "RA NO SIG by Ann ()"

    correct_as(ann, id, each(entry("RANOSIG", "2020-01-02"), entry("NOSIGRA", log_day)))
    expect standing(ann, id) == "ambiguous"
    correct_as(ann, id, entry("RANOSIG", log_day))
    expect standing(ann, id) == "ambiguous"
  })
}

type Meanwhile = settled | settled_and_back | redated | redated_and_back | rewritten_and_back

test "a choice from an older view is refused, even if the remark has changed back" {
  play(() => {
    (chief, ann) = usual_station()
    id = save_as(ann, "RANOSIG", log_day)
    seen = look_at(chief, id)
    for meanwhile in Meanwhile.all {
      older = look_at(chief, id)
      match meanwhile {
        :settled => settle_as(ann, id, "RA NO SIG")
        :settled_and_back => {
          reopen_as(ann, id)
          settle_as(ann, id, "RA NO SIG")
        }
        :redated => correct_as(ann, id, entry("RANOSIG", "2020-01-02"))
        :redated_and_back | :rewritten_and_back => {
          text = if meanwhile is :redated_and_back { "RANOSIG" } else { "NOSIG" }
          correct_as(ann, id, entry(text, if text == "NOSIG" { "2020-01-02" } else { log_day }))
          correct_as(ann, id, entry("RANOSIG", "2020-01-02"))
        }
      }

      was = standing(ann, id)
      for stale in [seen, older] {
        expect chief.send(Server.settlements.settle(stale, choice("RA NOSIG"))) fails e
          and e.code == "changed_elsewhere"
        expect chief.send(Server.settlements.reopen(stale)) fails e
          and e.code == "changed_elsewhere"
      }

      expect standing(ann, id) == was
    }
  })
}

test "a corrected note doesn't put a choice out of date, and settling keeps its corrector" {
  play(() => {
    (chief, ann) = usual_station()
    id = save_as(ann, "RANOSIG", log_day)
    seen = look_at(chief, id)
    correct_as(ann, id, Entry { ..entry("RANOSIG", log_day), note: "Flight 9" })
    chief.send(Server.settlements.settle(seen, choice("RA NOSIG")))
    expect ann.send(Server.logbook.one(id)).last_correction is some(("Ann", _))
  })
}

test "a settled remark still relies on the codes that weren't chosen" {
  play(() => {
    (chief, ann) = usual_station()
    id = save_as(ann, "RANOSIG", log_day)
    settle_as(ann, id, "RA NO SIG")
    before = ann.send(Server.logbook.one(id)).settlement
    expect ann.send(Server.codes.list()).first_where(it => it.letters == "NOSIG")?.remark_count == 1
    expect reword_as(chief, "NOSIG", "no signature") fails e and e.kind is :invalid
    expect remove_as(chief, "NOSIG") fails e and e.kind is :invalid
    expect retire_as(chief, "NOSIG", "2019-12-31") fails e and e.kind is :invalid

    retire_as(chief, "NOSIG", log_day)
    expect standing(ann, id) == "RA NO SIG by Ann ()"
    expect ann.send(Server.logbook.one(id)).settlement == before
  })
}
