// These tests break each rule in `State.rules` on purpose. The mutations never do, so nothing else
// would notice if a rule were weakened or removed.

// Returns whether the rules let someone in this role make the edit, in a class whose pupil is Ann.
fn is_allowed(role: Role, make_edit: fn(edit State)) -> Bool {
  var before = State {}
  before.pupils.insert("ann", Pupil { name: "Ann", first_week: 0 })
  var after = copy before, tx = saved_state.fake_tx("ann", Moment.epoch(), role.rank)
  make_edit(edit after)
  saved_state.run_rules(before, after, edit tx)
  tx.broken_rule is none
}

test "only a teacher changes the class" {
  lower = each(Role.pupil, Role.substitute)
  expect is_allowed(:teacher, db => db.pupils.remove("ann"))
  expect not is_allowed(lower, db => db.pupils.remove("ann"))
  expect not is_allowed(lower, db => { db.classroom = Classroom { name: "Mine", zone: "UTC" } })
}
