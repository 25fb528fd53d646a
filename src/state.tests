// These tests break each rule in `State.rules` on purpose. The mutations never do, so nothing else
// would notice if a rule were weakened or removed.
import ./fixtures { spring }

// Returns whether the rules let `user_id` make this edit, starting from a State that has
// one challenge.
fn is_allowed(user_id: Str, role: Int = 0, make_edit: fn(edit State)) -> Bool {
  var before = State {}
  before.challenges.insert("spring", Challenge { details: spring() })
  var after = copy before, tx = saved_state.fake_tx(user_id, Moment.epoch(), role)
  make_edit(edit after)
  saved_state.run_rules(before, after, edit tx)
  tx.broken_rule is none  // It's an Error, whose text() is the rule's message, or else its name.
}

test "only a librarian can set someone else's name" {
  expect is_allowed("ann", db => db.names.put("ann", "Ann"))
  expect not is_allowed("bo", db => db.names.put("ann", "Ann"))
  expect is_allowed("bo", Role.librarian.rank(), db => db.names.put("ann", "Ann"))
}

test "only a librarian can change a challenge" {
  expect is_allowed("lib", Role.librarian.rank(), db => db.challenges.remove("spring"))
  expect not is_allowed("ann", db => db.challenges.remove("spring"))
  expect not is_allowed("ann", db => db.challenges.put("fall", Challenge { details: spring() }))
}
