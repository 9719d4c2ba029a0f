// These tests break each rule in `State.rules` on purpose. The mutations never do, so nothing else
// would notice if a rule were weakened or removed.

// Ann arranges for the quartet "q".
fn sample_state() -> State {
  var sample = State {}
  sample.quartets.insert("q", quartet_of("ann"))
  sample
}

fn quartet_of(arranger_id: Str) -> Quartet { Quartet { name: "Linden", arranger_id } }

// Returns whether the rules let `user_id` make this edit to the sample.
fn is_allowed(user_id: Str, role: Int = 0, make_edit: fn(edit State)) -> Bool {
  before = sample_state()
  var after = copy before, tx = saved_state.fake_tx(user_id, Moment.epoch(), role)
  make_edit(edit after)
  saved_state.run_rules(before, after, edit tx)
  tx.broken_rule is none
}

test "only staff can set someone else's name" {
  expect is_allowed("ann", db => db.names.put("ann", "Ann"))
  expect not is_allowed("bo", db => db.names.put("ann", "Ann"))
  expect is_allowed("bo", Role.staff.rank(), db => db.names.put("ann", "Ann"))
}

test "only its arranger can change a quartet" {
  expect is_allowed("bo", db => db.quartets.put("new", quartet_of("bo")))
  expect not is_allowed("bo", db => db.quartets.put("new", quartet_of("ann")))
  expect not is_allowed("bo", db => db.quartets.put("q", quartet_of("bo")))
  expect not is_allowed("bo", Role.admin.rank(), db => db.quartets.remove("q"))
}
