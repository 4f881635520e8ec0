// These tests break each rule in `State.rules` on purpose. The mutations never do, so nothing else
// would notice if a rule were weakened or removed.

fn day(text: Str) -> Date { Date.parse(text) else panic("not a date") }

fn remark(text: RemarkText, author_id: Str, logged_on: Str = "2027-02-10") -> Remark {
  Remark { text, logged_on: day(logged_on), note: "", author_id, saved_at: Moment.epoch() }
}

fn sample_state() -> State {
  var sample = State {}
  sample.remarks.insert("1", remark("BLNOK", "ann"))
  sample
}

// Returns whether the rules let `user_id` make this edit on March 1, 2027.
fn is_allowed(user_id: Str, make_edit: fn(edit State)) -> Bool {
  role: Role = if user_id == "chief" { :chief } else { :observer }
  before = sample_state()
  var after = copy before
  var tx = saved_state.fake_tx(user_id, day("2027-03-01").start_of_day(), role.rank())
  make_edit(edit after)
  saved_state.run_rules(before, after, edit tx)
  tx.broken_rule is none
}

test "only the chief can set someone else's name" {
  expect is_allowed(each("ann", "chief"), db => db.names.put("ann", "Ann"))
  expect not is_allowed("bo", db => db.names.put("ann", "Ann"))
}

test "nobody saves a remark in someone else's name" {
  expect is_allowed("ann", db => db.remarks.put("2", remark("OK", "ann")))
  expect not is_allowed(each("bo", "chief"), db => db.remarks.put("2", remark("OK", "ann")))
}

test "no remark is dated after today" {
  expect is_allowed("ann", db => db.remarks.put("2", remark("OK", "ann", "2027-03-01")))
  expect not is_allowed("ann", db => db.remarks.put("2", remark("OK", "ann", "2027-03-02")))
}
