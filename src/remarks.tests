import server/scenarios { TestClient, anonymous, kill, start }
import ../share/splits { day }
import ./account { joined }
import ./logbook { found }
import ./main { play }

// A scene starts on March 1, 2027.
pub fn entry(text: Str, logged_on: Str = "2027-02-10") -> Entry {
  Entry { text, logged_on: day(logged_on) }
}

pub fn save_as(member: TestClient, text: Str, logged_on: Str = "2027-02-10") -> Text {
  member.send(Server.remarks.save(entry(text, logged_on)))
}

test "a remark is saved once, even if it's sent again after the server is killed" with scenarios {
  play(() => {
    ann = joined("ann")
    same_call = ann.with_header("idempotency-key", "k1")
    id = same_call.send(Server.remarks.save(entry("bln ok")))
    kill()
    start([])
    expect same_call.send(Server.remarks.save(entry("bln ok"))) == id
    expect found(ann) == ["BLNOK"]
    expect found(anonymous()) fails e and e.kind is :signed_out
  })
}

test "a remark has to be shorthand, from a day that has come" with scenarios {
  play(() => {
    ann = joined("ann")
    for text in ["", "  ", "BLN?", "BALLÖN", "A".repeat(61)] {
      expect ann.send(Server.remarks.save(entry(text))) fails e and e.field == "text"
    }

    expect ann.send(Server.remarks.save(entry("OK", "2027-03-02"))) fails e
      and e.field == "logged_on"
    _ = ann.send(Server.remarks.save(entry("A".repeat(60), "2027-03-01")))
  })
}
