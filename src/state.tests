// These tests break each rule in `State.rules` on purpose. The mutations never do, so nothing else
// would notice if a rule were weakened or removed.

import ../share/samples { day }

fn remark(text: RemarkText, author_id: Str, logged_on: Str = "2027-02-10") -> Remark {
  Remark { text, logged_on: day(logged_on), note: "", author_id, saved_at: Moment.epoch() }
}

fn code(meaning: Meaning) -> Code { Code { meaning, topic: :other } }

fn proposal(author_id: Str) -> Proposal {
  Proposal {
    letters: "ICE",
    meaning: "icing",
    topic: :other,
    reason: "",
    author_id,
    proposed_at: Moment.epoch(),
  }
}

// Ann's proposal, once someone has ended it.
fn ended(ending: Ending, by_id: Str) -> Proposal {
  Proposal { ..proposal("ann"), outcome: Outcome { ending, reply: "", by_id, at: Moment.epoch() } }
}

// Ann's remark relies on BLN and OK, and nothing relies on RA.
fn sample_state() -> State {
  var sample = State {}
  sample.remarks.insert("1", remark("BLNOK", "ann"))
  for letters in [Letters("BLN"), Letters("OK"), Letters("RA")] {
    sample.codes.insert(letters, code("something"))
    sample.history.insert((letters, 0), Revision {
      code: code("something"),
      by_id: "chief",
      at: Moment.epoch(),
    })
  }

  sample.proposals.insert("1", proposal("ann"))
  sample.proposals.insert("old", ended(:declined, "chief"))
  sample
}

const now = day("2027-03-01").start_of_day()

// A change that this user makes now.
fn tx_of(user_id: Str) -> saved_state.Tx {
  role: Role = if user_id == "chief" { :chief } else { :observer }
  saved_state.fake_tx(user_id, now, role.rank())
}

fn is_allowed(user_id: Str, make_edit: fn(edit State)) -> Bool {
  is_allowed_from(sample_state(), user_id, make_edit)
}

fn is_allowed_from(before: State, user_id: Str, make_edit: fn(edit State)) -> Bool {
  var after = copy before, tx = tx_of(user_id)
  make_edit(edit after)
  saved_state.run_rules(before, after, edit tx)
  tx.broken_rule is none
}

fn may_set(user_id: Str, letters: Letters, changed: Code?) -> Bool {
  is_allowed(user_id, db => db.set_code(tx_of(user_id), letters, changed))
}

test "only the chief can set someone else's name" {
  expect is_allowed(each("ann", "chief"), db => db.names.put("ann", "Ann"))
  expect not is_allowed("bo", db => db.names.put("ann", "Ann"))
}

test "nobody saves a remark in someone else's name" {
  expect is_allowed("ann", db => db.remarks.put("2", remark("OK", "ann")))
  expect not is_allowed(each("bo", "chief"), db => db.remarks.put("2", remark("OK", "ann")))
}

// Ann's remark, once someone has corrected it.
fn corrected(by_id: Str) -> Remark {
  Remark { ..remark("OK", "ann"), last_correction: Correction { by_id, at: now } }
}

fn may_correct(user_id: Str, changed: Remark) -> Bool {
  is_allowed(user_id, db => db.remarks.put("1", changed))
}

test "only its author or the chief corrects or deletes a remark" {
  expect may_correct("ann", corrected("ann")) and may_correct("chief", corrected("chief"))
  expect is_allowed(each("ann", "chief"), db => db.remarks.remove("1"))
  expect not may_correct("bo", Remark { ..corrected("bo"), author_id: each("ann", "bo") })
  expect not is_allowed("bo", db => db.remarks.remove("1"))
  expect not may_correct("chief", Remark { ..corrected("chief"), author_id: "chief" })
}

test "a corrected remark says who last corrected it, and when" {
  backdated = Correction { by_id: "chief", at: Moment.epoch() }
  expect not may_correct("chief", corrected("ann"))
  expect not may_correct("chief", Remark { ..corrected("chief"), last_correction: none })
  expect not may_correct("chief", Remark { ..corrected("chief"), last_correction: backdated })
}

test "a remark names no correction that wasn't made" {
  expect not may_correct("chief", Remark { ..corrected("chief"), text: "BLNOK" })
  expect not is_allowed("ann", db => db.remarks.put("2", corrected(each("ann", "chief"))))
}

test "no remark's date or code's last day is after today" {
  expect is_allowed("ann", db => db.remarks.put("2", remark("OK", "ann", "2027-03-01")))
  expect not is_allowed("ann", db => db.remarks.put("2", remark("OK", "ann", "2027-03-02")))
  expect may_set("chief", "RA", retired("2027-03-01"))
  expect not may_set("chief", "RA", retired("2027-03-02"))
}

test "nobody proposes a code in someone else's name" {
  expect is_allowed("bo", db => db.proposals.put("2", proposal("bo")))
  expect not is_allowed(each("bo", "chief"), db => db.proposals.put("2", proposal("ann")))
}

fn may_decide(user_id: Str, id: Str, decided: Proposal) -> Bool {
  is_allowed(user_id, db => {
    db.proposals.put(id, decided)
    if decided.outcome?.ending == :approved { db.set_code(tx_of(user_id), "ICE", code("icing")) }
  })
}

test "only the chief decides on a proposal, and only its author withdraws it" {
  decision = each(Ending.approved, Ending.declined)
  expect may_decide("chief", "1", ended(decision, "chief"))
  expect not may_decide("ann", each("1", "2"), ended(decision, "ann"))
  expect not may_decide("chief", "1", ended(decision, "bo"))
  expect is_allowed("ann", db => db.proposals.put("1", ended(:withdrawn, "ann")))
  expect not is_allowed("chief", db => db.proposals.put("1", ended(:withdrawn, "chief")))
}

test "nobody changes what a proposal says, and a decision is final" {
  reworded = Proposal { ..proposal("ann"), meaning: "ice cream" }
  expect not is_allowed(each("ann", "chief"), db => db.proposals.put("1", reworded))
  expect not is_allowed("chief", db => db.proposals.remove("1"))
  expect not is_allowed("chief", db => db.proposals.put("old", ended(:approved, "chief")))
}

test "only the chief changes the code book" {
  expect may_set("chief", "RA", code("rain"))
  expect not may_set("ann", "RA", code("rain"))
}

fn approve_as(edit db: State, letters: Letters, added: Code) {
  db.proposals.put("1", ended(:approved, "chief"))
  db.set_code(tx_of("chief"), letters, added)
}

test "a code only gets into the book as it was proposed and approved" {
  expect is_allowed("chief", db => approve_as(edit db, "ICE", code("icing")))
  expect not is_allowed("chief", db => approve_as(edit db, "ICE", code("ice cream")))
  expect not is_allowed("chief", db => approve_as(edit db, "ICY", code("icing")))
  expect not may_set("chief", "ICE", code("icing"))
}

fn retired(last_day: Str, meaning: Meaning = "something") -> Code {
  Code { ..code(meaning), last_day: day(last_day) }
}

test "an approval puts its code in the book" {
  expect not is_allowed("chief", db => db.proposals.put("1", ended(:approved, "chief")))
  altered = each(retired("2027-02-10", "icing"), Code { meaning: "icing", topic: :weather })
  expect not is_allowed("chief", db => approve_as(edit db, "ICE", altered))
}

// The letters of Ann's proposal are in the book already.
fn with_rival(rival: Code) -> State {
  var sample = sample_state()
  sample.set_code(tx_of("chief"), "ICE", rival)
  sample
}

fn may_approve_over(rival: Code) -> Bool {
  is_allowed_from(with_rival(rival), "chief", db => approve_as(edit db, "ICE", code("icing")))
}

test "an approval never replaces a code that's in use, or changes what a retired one means" {
  expect may_approve_over(retired("2027-02-10", "icing"))
  expect not may_approve_over(retired("2027-02-10", "ice cream"))
  expect not may_approve_over(Code { meaning: each("icing", "ice cream"), topic: :weather })
}

test "a retired code only comes back by an approval" {
  before = with_rival(retired("2027-02-10", "icing"))
  expect not is_allowed_from(
    before,
    "chief",
    db => db.set_code(tx_of("chief"), "ICE", code("icing")),
  )
}

test "a code goes on meaning the same to every saved remark that relies on it" {
  expect not may_set("chief", "BLN", code("something else"))
  expect not may_set("chief", "BLN", none)
  expect not may_set("chief", "BLN", retired("2027-02-09"))
  expect may_set("chief", "BLN", retired("2027-02-10"))
  expect may_set("chief", "RA", retired("2027-02-09")) and may_set("chief", "RA", none)
}

fn may_set_from(before: State, letters: Letters, changed: Code?) -> Bool {
  is_allowed_from(before, "chief", db => db.set_code(tx_of("chief"), letters, changed))
}

test "a corrected last day neither cuts a saved remark off nor gives it a second split" {
  var before = sample_state()
  before.set_code(tx_of("chief"), "RAOK", code("something"))
  before.remarks.insert("4", remark("OKRA", "ann", "2027-01-19"))
  before.remarks.insert("2", remark("RA", "ann", "2027-01-10"))
  before.remarks.insert("3", remark("RAOK", "ann", "2027-01-20"))
  before.set_code(tx_of("chief"), "RA", retired("2027-01-15"))
  expect may_set_from(before, "RA", retired(each("2027-01-10", "2027-01-19")))
  expect not may_set_from(before, "RA", retired(each("2027-01-09", "2027-01-20")))
}

test "a code that a remark once relied on keeps its meaning for good" {
  var before = sample_state()
  before.set_remark("1", none)
  expect not may_set_from(before, "BLN", each(some(code("something else")), none))
  expect may_set_from(before, "BLN", Code { ..code("something"), topic: :weather })
  expect may_set_from(before, "BLN", retired("1990-01-01"))
  expect not is_allowed_from(before, "chief", db => db.saved_locks.remove("BLN"))
}

// The sample's rows are put straight into their tables, as a release without locks left them.
test "in older data, the codes that its remarks rely on are locked for good" {
  var db = sample_state()
  expect db.reliance_on("BLN") == :current(day("2027-02-10"))
  db.set_remark("1", each(some(remark("X", "ann")), none))
  expect db.reliance_on(each("BLN", "OK")) is :ended and db.reliance_on("RA") is :unused
}

test "every change to a code is in its history, which nobody can rewrite" {
  expect not is_allowed("chief", db => db.codes.put("RA", code("rain")))
  expect not is_allowed("chief", db => db.set_code(tx_of("ann"), "RA", code("rain")))
  expect not is_allowed("chief", db => db.history.remove(("RA", 0)))
}

fn add_history(edit db: State, letters: Letters, number: Int, became: Code?) {
  db.history.put((letters, number), Revision { code: became, by_id: "chief", at: now })
}

test "a code's history has no change that never happened" {
  became: Code? = each(code("something"), code("rain"), none)
  expect not is_allowed("chief", db => add_history(edit db, "RA", each(0, 1), became))
  expect not is_allowed("chief", db => add_history(edit db, "ICE", 0, became))
  expect not is_allowed("chief", db => {
    db.set_code(tx_of("chief"), "RA", code("rain"))
    add_history(edit db, each("RA", "OK"), each(-1, 2), became)
  })
}

// ## Settlements

fn settlement(by_id: Str, codes: List<Text> = ["BLN", "OK"]) -> Settlement {
  Settlement { codes, reason: "", by_id, at: now }
}

// BLNOK is a code too, so Ann's remark is ambiguous.
fn ambiguous_state() -> State {
  var sample = sample_state()
  sample.set_code(tx_of("chief"), "BLNOK", code("all well"))
  sample
}

fn settled_state() -> State {
  var sample = ambiguous_state()
  sample.set_settlement("1", settlement("ann"))
  sample
}

fn may_settle(before: State, user_id: Str, chosen: Settlement?) -> Bool {
  is_allowed_from(before, user_id, db => db.set_settlement("1", chosen))
}

test "only its author or the chief makes, changes or ends a settlement" {
  user_id = each("ann", "chief", "bo")
  expect may_settle(ambiguous_state(), user_id, settlement(user_id)) == (user_id != "bo")
  expect may_settle(settled_state(), user_id, settlement(user_id, ["BLNOK"])) == (user_id != "bo")
  expect may_settle(settled_state(), user_id, none) == (user_id != "bo")
}

test "a settlement says who made it, and when" {
  expect not may_settle(ambiguous_state(), "chief", settlement("ann"))
  expect not may_settle(settled_state(), "chief", settlement("ann", ["BLNOK"]))
  backdated = Settlement { ..settlement("ann"), at: Moment.epoch() }
  expect not may_settle(ambiguous_state(), "ann", backdated)

  by_id = each("ann", "chief")
  added = Remark { ..remark("BLNOK", "ann"), settlement: settlement(by_id) }
  expect is_allowed_from(ambiguous_state(), "ann", db => db.remarks.put("2", added))
    == (by_id == "ann")
}

test "settling isn't a correction" {
  signed = Remark { ..corrected("ann"), text: "BLNOK", settlement: settlement("ann") }
  expect not is_allowed_from(ambiguous_state(), "ann", db => db.remarks.put("1", signed))
}

test "correcting a remark's letters or date ends its settlement" {
  still_settled = Remark { ..corrected("ann"), text: "BLNOK", settlement: settlement("ann") }
  (noted, redated, rewritten) = (
    Remark { ..still_settled, note: "Flight 9" },
    Remark { ..still_settled, logged_on: day("2027-02-09") },
    Remark { ..still_settled, text: "BLNOKRA", settlement: settlement("ann", ["BLNOK", "RA"]) },
  )

  expect is_allowed_from(settled_state(), "ann", db => db.remarks.put("1", noted))
  expect not is_allowed_from(settled_state(), "ann", db => db.remarks.put("1", redated))
  expect not is_allowed_from(settled_state(), "ann", db => db.remarks.put("1", rewritten))
}

test "no change to the code book alters or ends a settlement" {
  expect may_set_from(settled_state(), "RA", code("rain"))
  expect not is_allowed_from(settled_state(), "chief", db => {
    db.set_code(tx_of("chief"), "RA", code("rain"))
    db.set_settlement("1", each(some(settlement("chief", ["BLNOK"])), none))
  })
}

test "a settled remark has at least two splits, and its chosen reading is one of them" {
  expect not may_settle(sample_state(), "ann", settlement("ann"))
  for codes in ["BLN", "OK BLN", "BL NOK"] {
    wrong = settlement("ann", codes.words().list().map(it => Text(it)))
    expect not may_settle(ambiguous_state(), "ann", wrong)
  }

  expect not may_set_from(settled_state(), each("BLN", "BLNOK"), none)
}
