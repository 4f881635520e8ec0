import server/scenarios
import ./codes
import ./logbook
import ./main { play }
import ./testing/actions { approve, propose_as, retire_as, save_as, settle_as, stakes }
import ./testing/lookups { standing, tally }
import ./testing/stations { log_day, usual_station }

with scenarios

test "keeping readings settles the clear remarks that would be ambiguous, and no others" {
  play(() => {
    (chief, ann) = usual_station(["RY"])
    ids = ["RADRY", "RAD", "RADNOSIG", "RADRYNOSIG", "DRYRA", "RADRYNOSIG"].map(
      text => save_as(ann, text, log_day)
    )
    settle_as(ann, ids[5], "RA DRY NOSIG", "Steady")
    keeps = each(true, false)
    approve(chief, propose_as(ann, "RAD", "radar"), keeps_readings: keeps)

    kept = "RA DRY by Station chief (Kept when RAD was approved)"
    expect ids.map(id => standing(ann, id)) == [
      if keeps { kept } else { "ambiguous" },
      "clear",
      "ambiguous",
      "ambiguous",
      "clear",
      "RA DRY NOSIG by Ann (Steady)",
    ]
    expect ann.send(Server.logbook.one(ids[0])).last_correction is none
  })
}

test "bringing back a retired code keeps the readings of the remarks after its last day" {
  play(() => {
    (chief, ann) = usual_station()
    retire_as(chief, "NOSIG", "2019-12-31")
    ids = ["2019-12-31", log_day].map(day => save_as(ann, "NOSIG", day))
    approve(chief, propose_as(ann, "NOSIG", "no significant change"), keeps_readings: true)
    expect ids.map(id => standing(ann, id))
      == ["ambiguous", "NO SIG by Station chief (Kept when NOSIG was approved)"]
  })
}

test "an approval and its settlements are saved together and once, even if the server crashes" {
  play(() => {
    (chief, ann) = usual_station(["RY"])
    ids = ["RADRY", "NORADRY"].map(text => save_as(ann, text, log_day))
    seen = stakes(chief, propose_as(ann, "RAD", "radar"))
    same_call = chief.with_header("idempotency-key", "approval")
    _ = simulate(() => same_call.post_call(Server.decisions.approve(seen, "", true)))
    is_approved = chief.send(Server.codes.whole_book()).codes.has("RAD")
    expect tally(ann) == [if is_approved { "2 settled" } else { "2 clear" }]

    same_call.send(Server.decisions.approve(seen, "", true))
    expect tally(ann) == ["2 settled"]
    expect ids.all(id => ann.send(Server.logbook.one(id)).seen.settling_count == 1)
  })
}
