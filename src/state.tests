// These tests break each rule in `State.rules` on purpose. The mutations never do, so nothing else
// would notice if a rule were weakened or removed.

const mud = Kind { name: "Mud", symbol: :mud, lifetime: :days(3) }
const ford = Section { name: "Ford", length: 1.0 }

fn sample_state() -> State {
  var sample = State {}
  sample.kinds.insert("mud", mud)
  sample.sections.insert("ford", ford)
  sample.walks.insert("loop", Walk { name: "Loop", about: "", section_ids: ["ford"] })
  sample
}

// Returns whether the rules let this person make this edit. Sam is the only steward.
fn is_allowed(user_id: Str, make_edit: fn(edit State)) -> Bool {
  role = if user_id == "sam" { Role.steward } else { Role.hiker }
  before = sample_state()
  var after = copy before, tx = saved_state.fake_tx(user_id, Moment.epoch(), role.rank())
  make_edit(edit after)
  saved_state.run_rules(before, after, edit tx)
  tx.broken_rule is none
}

test "only a steward can set someone else's name" {
  expect is_allowed(each("ann", "sam"), db => db.names.put("ann", Private("ann", "Ann")))
  expect not is_allowed("bo", db => db.names.put("ann", Private("ann", "Ann")))
}

test "only a steward changes the lists" {
  user_id = each("ann", "sam")
  expect is_allowed(user_id, db => db.kinds.put("bog", mud)) == (user_id == "sam")
  expect is_allowed(user_id, db => db.sections.put("ridge", ford)) == (user_id == "sam")
  expect is_allowed(user_id, db => db.walks.remove("loop")) == (user_id == "sam")
}

test "what a report can name is never erased" {
  expect not is_allowed("sam", db => db.kinds.remove("mud"))
  expect not is_allowed("sam", db => db.sections.remove("ford"))
}
