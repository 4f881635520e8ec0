import calls { Seen }
import server/scenarios { TestClient, wait }
import ./decisions
import ./logbook
import ./main { play }
import ./testing/actions {
  add_code, approve, correct_as, delete_as, entry, propose_as, reopen_as, reword_as, save_as,
  settle_as, stakes,
}
import ./testing/lookups { spaced, standing }
import ./testing/stations { log_day, sample_station, usual_station }

with scenarios

fn impact_of(member: TestClient, id: Str, page: Int = 1) -> Impact {
  member.send(Server.reviews.one(id, page)).impact else panic("it can't be approved")
}

fn effects(shown: Impact) -> List<Text> { shown.remarks.map(it => "{it.effect.name} {it.text}") }

test "a review lists the remarks that a code would make ambiguous, and those it would explain" {
  play(() => {
    station = sample_station()
    gusts = propose_as(station.ann, "GW", "gusty wind")
    expect effects(impact_of(station.chief, gusts)) == [
      "makes_unexplained_ambiguous RAGWNOSIG",
      "explains GWBLNBST",
      "partly_explains GWXQSIGLOST",
    ]

    no_ice = propose_as(station.ann, "NOICE", "noisy signal")
    expect effects(impact_of(station.ann, no_ice)) == ["makes_clear_ambiguous BLNOKNOICE"]
    expect effects(station.ann.send(Server.reviews.preview("NOICE", "noisy", 1)))
      == ["makes_clear_ambiguous BLNOKNOICE"]

    hydrogen = propose_as(station.ann, "H2", "filled with hydrogen")
    expect effects(impact_of(station.chief, hydrogen)) == ["explains H2OK"]
  })
}

test "a long review is in pages, and counts the whole log on each" {
  play(() => {
    station = sample_station()
    for number in 10..26 { _ = save_as(station.ann, "ZZ", "2027-01-{number}") }
    id = propose_as(station.ann, "ZZ", "asleep")

    first = impact_of(station.chief, id, page: each(-5, 1))
    last = impact_of(station.chief, id, page: each(2, 99))
    expect first.remarks.size == 15 and first.remarks[0].logged_on.day == 25
    expect last.remarks.map(it => it.logged_on.day) == [10] and last.page_count == 2
    expect last.counts == [EffectCount { effect: :explains, count: 16 }] and last.log_size == 24
  })
}

test "an approval is refused if the code would now do something that the chief hasn't seen" {
  play(() => {
    station = sample_station()
    id = propose_as(station.ann, "GW", "gusty wind")
    seen = Seen.of(station.chief.send(Server.reviews.one(id, 1)).stakes)
    if each(true, false) {
      _ = save_as(station.ann, "GWNOSIG")
    } else {
      add_code(station.chief, "XQ", "odd")
    }

    expect station.chief.send(Server.decisions.approve(seen, "")) fails e
      and e.message.contains("has changed since you looked")
    approve(station.chief, id)
  })
}

test "an approval is refused if a listed remark has been corrected or deleted, even on another page" {
  play(() => {
    station = sample_station()
    last = save_as(station.ann, "ZZ", "2027-01-10")
    for number in 11..26 { _ = save_as(station.ann, "ZZ", "2027-01-{number}") }
    id = propose_as(station.ann, "ZZ", "asleep")
    seen = Seen.of(station.chief.send(Server.reviews.one(id, 1)).stakes)
    expect impact_of(station.chief, id, page: 2).remarks.map(it => it.id) == [last]
    if each(true, false) {
      correct_as(station.ann, last, entry("ZZOK", "2027-01-10"))
    } else {
      delete_as(station.ann, last)
    }

    expect station.chief.send(Server.decisions.approve(seen, "")) fails e
      and e.message.contains("has changed since you looked")
  })
}

test "an approval is refused if the code has come to clash since the chief was told that it can't" {
  play(() => {
    station = sample_station()
    id = propose_as(station.ann, "ZZ", "asleep")
    seen = stakes(station.chief, id)
    expect impact_of(station.chief, id).clash is none
    add_code(station.chief, "ZZOK", "awake")

    expect station.chief.send(Server.decisions.approve(seen, "")) fails e
      and e.message.contains("has changed since you looked")
    approve(station.chief, id)
  })
}

test "an approval is refused if a reading that the chief was shown now means something else" {
  play(() => {
    station = sample_station()
    add_code(station.chief, "CE", "clear evening")
    id = propose_as(station.ann, "NOI", "noise")
    seen = stakes(station.chief, id)
    expect effects(impact_of(station.chief, id)) == ["makes_clear_ambiguous BLNOKNOICE"]

    // No remark relies on CE until NOI is approved.
    reword_as(station.chief, "CE", "cable error")
    expect station.chief.send(Server.decisions.approve(seen, "")) fails e
      and e.message.contains("has changed since you looked")
    approve(station.chief, id)
  })
}

test "a remark that the code doesn't touch doesn't stop an approval" {
  play(() => {
    station = sample_station()
    id = propose_as(station.ann, "GW", "gusty wind")
    seen = Seen.of(station.chief.send(Server.reviews.one(id, 1)).stakes)
    _ = save_as(station.ann, "BLNOK")
    station.chief.send(Server.decisions.approve(seen, ""))
  })
}

test "a settled remark that would gain a reading is listed apart, and stays as it was settled" {
  play(() => {
    (chief, ann) = usual_station()
    remark = save_as(ann, "RANOSIG", log_day)
    settle_as(ann, remark, "RA NO SIG")
    before = ann.send(Server.logbook.one(remark)).settlement
    id = propose_as(chief, "RANO", "rain stopped")
    for shown in [impact_of(chief, id), ann.send(Server.reviews.preview("RANO", "new", 1))] {
      expect shown.counts == [EffectCount { effect: :stays_settled, count: 1 }]
        and shown.log_size == 1
      expect shown.remarks[0].after is :settled(chosen, gained)
        and (spaced(chosen), spaced(gained)) == ("RA NO SIG", "RANO SIG")
    }

    wait(1m)
    approve(chief, id)
    expect standing(ann, remark) == "RA NO SIG by Ann ()"
    expect ann.send(Server.logbook.one(remark)).settlement == before
  })
}

test "the reading that a settled remark would gain is shown, even if it's not the shortest or longest" {
  play(() => {
    (chief, ann) = usual_station(["RANOSIG"])
    settle_as(ann, save_as(ann, "RANOSIG", log_day), each("RA NO SIG", "RA NOSIG", "RANOSIG"))
    shown = impact_of(chief, propose_as(ann, "RANO", "rain stopped"))
    expect shown.remarks[0].after is :settled(_, gained) and spaced(gained) == "RANO SIG"
  })
}

test "an approval is refused if a listed remark has been settled or reopened, even if that was undone" {
  play(() => {
    (chief, ann) = usual_station()
    (listed, unlisted) = (save_as(ann, "RANOSIG", "2019-01-01"), save_as(ann, "NOSIG", log_day))
    for _ in 0..15 { _ = save_as(ann, "RANONO", log_day) }
    settle_as(ann, listed, "RA NO SIG")
    id = propose_as(ann, "RANO", "rain stopped")
    expect impact_of(chief, id, page: 2).remarks.map(it => it.id) == [listed]

    // Each list is what Ann chooses after the chief has looked, where "" reopens it.
    for choices in ["RA NOSIG", "", "RA NO SIG,", "RA NO SIG", ",RA NO SIG", "RA NOSIG,RA NO SIG"] {
      seen = stakes(chief, id)
      for codes in choices.split(',') {
        if codes.is_empty() { reopen_as(ann, listed) } else { settle_as(ann, listed, codes) }
      }

      expect chief.send(Server.decisions.approve(seen, "")) fails e
        and e.message.contains("has changed since you looked")
    }

    seen = stakes(chief, id)
    settle_as(ann, unlisted, "NOSIG")
    chief.send(Server.decisions.approve(seen, ""))
  })
}
