// These tests break each rule in rules.stet on purpose. The mutations never do, so nothing else
// would notice if a rule were weakened or removed.

fn is_allowed(before: State, user_id: Str, role: Role, make_edit: fn(edit State)) -> Bool {
  var after = copy before, tx = saved_state.fake_tx(user_id, Moment.epoch(), role.rank())
  make_edit(edit after)
  saved_state.run_rules(before, after, edit tx)
  tx.broken_rule is none
}

test "only a manager can set someone else's name" {
  expect is_allowed(State {}, "ann", :operator, db => db.names.put("ann", "Ann"))
  expect not is_allowed(State {}, "ian", :investigator, db => db.names.put("ann", "Ann"))
  expect is_allowed(State {}, "mia", :manager, db => db.names.put("ann", "Ann"))
}

test "only a manager changes the lists, and nothing is taken off them" {
  var before = State {}
  before.entries.put(1, Entry { kind: :machine, name: "Press" })
  added = Entry { kind: :machine, name: "Coater" }
  expect is_allowed(before, "mia", :manager, db => db.entries.put(2, added))
  expect not is_allowed(before, "ian", :investigator, db => db.entries.put(2, added))
  expect not is_allowed(before, "mia", :manager, db => db.entries.remove(1))
}
