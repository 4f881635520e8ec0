import server/scenarios { anonymous, kill, start }
import ./account { joined, signed_in }
import ./logbook
import ./main { play }
import ./testing/actions {
  add_code, correct_as, delete_as, entry, new_entry, reword_as, save_as, seen_remark,
}
import ./testing/lookups { found }

with scenarios

test "a remark is saved once, even if it's sent again after the server is killed" {
  play(() => {
    ann = joined("ann")
    same_call = ann.with_header("idempotency-key", "k1")
    id = same_call.send(Server.remarks.save(new_entry("bln ok")))
    kill()
    start([])
    expect same_call.send(Server.remarks.save(new_entry("bln ok"))) == id
    expect found(ann) == ["BLNOK"]
    expect found(anonymous()) fails e and e.kind is :signed_out
  })
}

test "a remark has to be shorthand, from a day that has come" {
  play(() => {
    ann = joined("ann")
    for text in ["", "  ", "BLN?", "BALLÖN", "A".repeat(61)] {
      expect ann.send(Server.remarks.save(new_entry(text))) fails e and e.field == "text"
    }

    expect ann.send(Server.remarks.save(new_entry("OK", "2027-03-02"))) fails e
      and e.field == "logged_on"
    _ = ann.send(Server.remarks.save(new_entry("A".repeat(60), "2027-03-01")))
  })
}

test "only its author or the chief corrects or deletes a remark, and only they are offered that" {
  play(() => {
    (ann, bo, chief) = (joined("ann"), joined("bo"), signed_in("chief"))
    id = save_as(ann, "BLN")
    expect not bo.send(Server.logbook.one(id)).may_change
    expect correct_as(bo, id, entry("OK")) fails e and e.kind is :forbidden
    expect delete_as(bo, id) fails e and e.kind is :forbidden

    member = if each(true, false) { ann } else { chief }
    expect member.send(Server.logbook.one(id)).may_change
    correct_as(member, id, entry("o k"))
    expect found(bo) == ["OK"] and bo.send(Server.logbook.one(id)).author == "ann"
    delete_as(member, id)
    expect found(bo).is_empty()
  })
}

test "a remark is shown with whoever last changed it" {
  play(() => {
    (ann, chief) = (joined("ann"), signed_in("chief"))
    id = save_as(ann, "BLN")
    correct_as(chief, id, entry("OK"))
    correct_as(ann, id, entry("ok"))  // This changes nothing.
    expect ann.send(Server.logbook.one(id)).last_correction is some(("Station chief", _))

    correct_as(ann, id, Entry { ..entry("OK"), note: "Flight 81" })
    expect chief.send(Server.logbook.one(id)).last_correction is some(("ann", _))
  })
}

test "a correction is checked as a new remark is, and an out-of-date change is refused" {
  play(() => {
    ann = joined("ann")
    id = save_as(ann, "BLN")
    expect correct_as(ann, id, entry("BLN?")) fails e and e.field == "text"
    expect correct_as(ann, id, entry("BLN", "2027-03-02")) fails e and e.field == "logged_on"
    correct_as(ann, id, entry("bln"))
    expect ann.send(Server.logbook.one(id)).last_correction is none

    stale = seen_remark(ann, id)
    correct_as(ann, id, entry("OK"))
    expect ann.send(Server.remarks.delete(stale)) fails e and e.code == "changed_elsewhere"
    expect ann.send(Server.remarks.correct(id, Edit.of(stale.value.entry, entry("RA")))) fails _
    expect found(ann) == ["OK"]
  })
}

test "a code can't be reworded even once the last remark that relies on it has gone" {
  play(() => {
    chief = signed_in("chief")
    add_code(chief, "RA", "rain")
    (first, second) = (save_as(chief, "RA"), save_as(chief, "RARA"))
    delete_as(chief, first)
    expect reword_as(chief, "RA", "radar") fails e
      and e.message.starts_with("A saved remark relies")
    correct_as(chief, second, entry("OK"))
    expect reword_as(chief, "RA", "radar") fails e and e.message.starts_with("A remark once relied")
  })
}
