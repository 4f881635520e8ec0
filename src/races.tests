// Two people act at the same moment. A simulation of a whole server only gets a dozen orders, so
// each test takes a Seed, and is run in another order for each one.
import calls { Edit }
import sim { Seed }
import tasks
import server/scenarios { anonymous }
import ../share/samples { day }
import ./account { joined, signed_in }
import ./codes
import ./decisions
import ./logbook
import ./main { play }
import ./people { invitation, invited }
import ./proposals
import ./remarks
import ./reset
import ./reviews
import ./revisions { Wording }
import ./settlements
import ./testing/actions {
  add_code, ask_about, choice, entry, look_at, open_last_day, propose_as, save_as, stakes,
}
import ./testing/lookups { history, last_day_of, standing, tally }
import ./testing/stations { hydrogen_log, log_day, usual_station }

with scenarios

// Runs `act(0)` and `act(1)` together. The seed gives one of them a head start of up to 3 ms.
fn race<T: Owned>(seed: Seed, act: concurrent fn(Int) -> T) -> List<T> {
  simulate(only: [], () => {
    tasks.map_index(2, i => {
      if i == Int(seed) % 2 { sim.sleep(1ms * (Int(seed) / 2 % 4)) }
      act(i)
    })
  })
}

test "two chiefs approve rival meanings at once, and exactly one gets in" (seed: Seed) {
  play(() => {
    chiefs = [signed_in("chief"), invited("bo", :chief).0]
    seen = [
      stakes(chiefs[0], propose_as(chiefs[0], "RA", "rain")),
      stakes(chiefs[1], propose_as(chiefs[1], "RA", "radar")),
    ]
    statuses = race(seed, i => chiefs[i].post_call(Server.decisions.approve(seen[i], "")).status())
    expect statuses.sorted() == [200, 400]
    winner = if statuses[0] == 200 { "rain" } else { "radar" }
    expect chiefs[0].send(Server.codes.one("RA")).history.map(it => it.what)
      == ["Approved as “{winner}”"]
  })
}

test "two codes that are only harmful together can't both be approved unseen" (seed: Seed) {
  play(() => {
    chiefs = [signed_in("chief"), invited("bo", :chief).0]
    add_code(chiefs[0], "NO", "no")
    remark = save_as(chiefs[0], "NOICE")
    seen = ["ICE", "NOICE"].map(letters => stakes(chiefs[0], propose_as(chiefs[0], letters, "new")))
    statuses = race(seed, i => chiefs[i].post_call(Server.decisions.approve(seen[i], "")).status())
    expect statuses.sorted() == [200, 400]
    expect chiefs[0].send(Server.logbook.one(remark)).reading is :clear(_)
  })
}

test "a code is reworded while a remark is saved, and that remark's meaning never changes" (
  seed: Seed,
) {
  play(() => {
    (ann, chief) = (joined("ann"), signed_in("chief"))
    add_code(chief, "RA", "rain")
    change = Edit.of(
      Wording { meaning: "rain", topic: :other },
      Wording { meaning: "radar", topic: :other },
    )
    saved = race(seed, i => {
      if i == 0 {
        status = chief.post_call(Server.revisions.reword("RA", change)).status()
        meaning = chief.send(Server.codes.one("RA")).code?.meaning
        expect (status == 200 and meaning == "radar") or (status == 400 and meaning == "rain")
        return none
      }

      id = save_as(ann, "RA")
      some((copy id, ann.send(Server.logbook.one(id)).reading))
    })

    (remark, first_seen) = saved[1] else panic("Ann saved one")
    expect ann.send(Server.logbook.one(remark)).reading == first_seen
  })
}

test "two chiefs correct a last day at once, and exactly one day is taken" (seed: Seed) {
  play(() => {
    chiefs = [usual_station(log: hydrogen_log).0, invited("bo", :chief).0]
    (seen, days) = (open_last_day(chiefs[0], "H2"), [day("2001-12-31"), day("2005-03-31")])
    statuses = race(seed, i => {
      chiefs[i].post_call(Server.revisions.correct_last_day(seen, days[i])).status()
    })

    expect statuses.sorted() == [200, 400]
    winner = if statuses[0] == 200 { "2001-12-31" } else { "2005-03-31" }
    expect last_day_of(chiefs[0], "H2") == winner
    expect history(chiefs[0], "H2")[2..] == ["Last day corrected from 2003-06-30 to {winner}"]
  })
}

test "a last day is moved back as a remark is saved, which isn't cut off once it's clear" (
  seed: Seed,
) {
  play(() => {
    (chief, ann) = usual_station(log: hydrogen_log)
    seen = open_last_day(chief, "H2")
    outcomes = race(seed, i => {
      if i == 0 {
        _ = chief.post_call(Server.revisions.correct_last_day(seen, day("2001-12-31")))
        return last_day_of(chief, "H2")
      }

      standing(ann, save_as(ann, "H2RA", "2002-01-01"))
    })

    expect outcomes == ["2001-12-31", "unexplained"] or outcomes == ["2003-06-30", "clear"]
  })
}

test "a later day is confirmed as a remark is saved, which only relies on it if it came second" (
  seed: Seed,
) {
  play(() => {
    (chief, ann) = usual_station(log: hydrogen_log)
    _ = save_as(ann, "H2X", "2004-01-01")
    (seen, asked) = (open_last_day(chief, "H2"), ask_about(chief, "H2", "2005-03-31"))
    outcomes = race(seed, i => {
      if i == 0 {
        _ = chief.post_call(Server.revisions.correct_last_day(seen, day("2005-03-31"), asked))
        return last_day_of(chief, "H2")
      }

      standing(ann, save_as(ann, "H2RA", "2005-01-01"))
    })

    expect outcomes == ["2005-03-31", "clear"] or outcomes == ["2003-06-30", "unexplained"]
  })
}

test "a proposal is approved as it's withdrawn, and only one of those happens" (seed: Seed) {
  play(() => {
    (ann, chief) = (joined("ann"), signed_in("chief"))
    id = propose_as(ann, "RA", "rain")
    seen = stakes(chief, id)
    statuses = race(seed, i => {
      if i == 0 {
        return chief.post_call(Server.decisions.approve(seen, "")).status()
      }

      ann.post_call(Server.proposals.withdraw(id)).status()
    })

    ending = ann.send(Server.reviews.one(id, 1)).proposal.outcome?.ending
    is_in_book = ann.send(Server.codes.whole_book()).codes.has("RA")
    if is_in_book {
      expect statuses == [200, 400] and ending == :approved
    } else {
      expect statuses == [400, 200] and ending == :withdrawn
    }
  })
}

test "Ann and the chief choose different readings at once, and exactly one is taken" (seed: Seed) {
  play(() => {
    (chief, ann) = usual_station()
    id = save_as(ann, "RANOSIG", log_day)
    (seen, people, choices) = (look_at(ann, id), [copy ann, chief], ["RA NO SIG", "RA NOSIG"])
    statuses = race(seed, i => {
      people[i].post_call(Server.settlements.settle(seen, choice(choices[i]))).status()
    })

    expect statuses.sorted() == [200, 400]
    winner = if statuses[0] == 200 { "RA NO SIG by Ann ()" } else { "RA NOSIG by Station chief ()" }
    expect standing(ann, id) == winner
  })
}

test "a remark is settled as its date is corrected, and only one of those happens" (seed: Seed) {
  play(() => {
    (chief, ann) = usual_station()
    id = save_as(ann, "RANOSIG", log_day)
    seen = look_at(chief, id)
    change = Edit.of(entry("RANOSIG", log_day), entry("RANOSIG", "2020-01-02"))
    statuses = race(seed, i => {
      if i == 0 {
        return ann.post_call(Server.remarks.correct(id, change, false)).status()
      }

      chief.post_call(Server.settlements.settle(seen, choice("RA NOSIG"))).status()
    })

    expect statuses.sorted() == [200, 400]
    expect tally(ann) == [if statuses[0] == 200 { "1 ambiguous" } else { "1 settled" }]
  })
}

test "a listed remark is settled during an approval, which keeps every reading or none" (
  seed: Seed,
) {
  play(() => {
    (chief, ann) = usual_station(["RY"])
    (clear, ambiguous) = (save_as(ann, "RADRY", log_day), save_as(ann, "RADRYNOSIG", log_day))
    (review, seen) = (stakes(chief, propose_as(ann, "RAD", "radar")), look_at(ann, ambiguous))
    statuses = race(seed, i => {
      if i == 0 {
        return chief.post_call(Server.decisions.approve(review, "", true)).status()
      }

      ann.post_call(Server.settlements.settle(seen, choice("RA DRY NOSIG"))).status()
    })

    expect statuses[1] == 200 and standing(ann, ambiguous) == "RA DRY NOSIG by Ann ()"
    if ann.send(Server.codes.whole_book()).codes.has("RAD") {
      expect statuses[0] == 200
      expect standing(ann, clear) == "RA DRY by Station chief (Kept when RAD was approved)"
    } else {
      expect statuses[0] == 400 and standing(ann, clear) == "clear"
    }
  })
}

test "an invitation is accepted as it's withdrawn, and only one of those happens" (seed: Seed) {
  play(() => {
    chief = signed_in("chief")
    (code, id) = invitation(chief, "ann")
    statuses = race(seed, i => {
      if i == 0 { return chief.post_call(Server.people.withdraw(id)).status() }
      anonymous().post_call(Server.reset.set_password(code, "a-password")).status()
    })

    if chief.send(Server.people.list()).any(person => person.id == id) {
      expect statuses == [409, 200] and signed_in("ann").send(Server.account.me()).name == "ann"
    } else {
      expect statuses == [200, 400]
    }
  })
}
