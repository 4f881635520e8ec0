import calls { Seen }
import server/access_test { Customer }
import server/request_search
import server/scenarios { TestClient, anonymous }
import server/two_worlds
import ../share/book { Topic }
import ../share/samples { day }
import ../share/shorthand { Letters }
import ./account { joined, signed_in }
import ./main { play }
import ./people { invitation, invited }
import ./remarks { NewEntry }
import ./revisions { CodeVersion }
import ./testing/actions {
  add_code, choice, correct_as, correct_last_day_as, delete_as, entry, new_entry, propose_as,
  reopen_as, retire_as, reword_as, save_as, settle_as,
}

// Everyone at the station shares its data, so this tests that a visitor or someone who has left
// gets none of it, and that an observer can't use what's only for the chief. It finds each export
// by itself.
test "each route refuses those that it isn't for" with scenarios {
  set_time_limit(5m)
  access_test.run(play, set_up_users, [:shared("/*")])
}

// The test above lets a `:shared` route send anything. This one plays a scene twice, changing only
// a secret, and fails if any route then sends an outsider something different.
test "only the chief can tell what a member's email address is" with scenarios {
  set_time_limit(5m)
  two_worlds.run(play, worlds => {
    (chief, (bo, _)) = (signed_in("chief"), invited("bo"))
    _ = worlds.secretly_either(
      owner: chief,
      outsiders: [bo, anonymous()],
      () => chief.post_call(Server.people.invite("Ann", "ann@example.com", :observer)),
      () => chief.post_call(Server.people.invite("Ann", "amy@example.com", :observer)),
    )

    // The test can't make up this call's arguments by itself.
    seen = Seen.of(CodeVersion { letters: "H2", change_count: 0 })
    for outsider in [bo, anonymous()] {
      _ = outsider.post_call(Server.revisions.correct_last_day(seen, day("2005-03-31"), none))
    }
  })
}

test "no request breaks a rule, panics or gets a 500" (seed: request_search.Seed) with scenarios {
  set_time_limit(5m)
  request_search.run(play, seed, set_up_users, requests: 200)
}

// This lists what an observer may use, so that a route that's added later has to refuse them.
const only_for_the_chief = """
  /_calls/* except /_calls/account/* /_calls/reset/* /_calls/session /_calls/sign_out
  /_calls/remarks/* /_calls/proposals/* /_calls/logbook/*
  /_calls/overview/* /_calls/codes/* /_calls/reviews/* /_calls/settlements/*
  """

// This is called for each of two users, on one server.
fn set_up_users(name: Str) -> Customer {
  (observer, chief) = (joined(name), signed_in("chief"))
  (leaver, leaver_id) = invited("left-{name}", :chief)
  chief.send(Server.people.set_disabled(leaver_id, true))
  chief.send(Server.people.withdraw(invitation(chief, "unwanted-{name}").1))
  _ = invitation(chief, "awaited-{name}")
  signed_out = joined("old-{name}")
  expect signed_out.post("/_calls/sign_out", "").status() == 204

  work_a_shift(observer, chief, name)
  Customer {
    people: [copy observer],
    staff: [chief],
    staff_only: ["/_calls/people/*", "/_calls/decisions/*", "/_calls/revisions/*"],
    refused: [(observer, only_for_the_chief), (signed_out, members_only), (leaver, members_only)],
  }
}

// Both tests start from the requests that this sends.
fn work_a_shift(observer: TestClient, chief: TestClient, name: Str) {
  correct_as(observer, save_as(observer, "RAWG"), entry("RAGW"))
  delete_as(observer, save_as(observer, "OOPS"))
  _ = propose_as(observer, "GW", "gusts, says {name}")

  initials = Letters.of(name.first_bytes(4).upper_ascii()) else panic("not shorthand")
  add_code(chief, initials, "{name}'s initials")
  for topic in Topic.all { reword_as(chief, initials, "{name} was on duty", topic) }

  twice = initials.repeat(2)
  add_code(chief, twice, "{name} did two shifts")
  id = observer.send(Server.remarks.save(NewEntry { ..new_entry(twice), choice: choice(twice) }))
  reopen_as(observer, id)
  settle_as(observer, id, twice)

  // These leave each code as their request saw it, so that the search can send it with other days.
  retire_as(chief, initials, "2027-03-01")
  add_code(chief, initials, "{name} was on duty")
  retire_as(chief, twice, "2027-03-01")
  correct_last_day_as(chief, twice, "2027-03-01")
}

const members_only = """
  /_calls/* except /_calls/account/join /_calls/account/sign_in /_calls/reset/* /_calls/session
  /_calls/sign_out
  """
