// These tests break each rule in `State.rules` on purpose. The mutations never do, so nothing else
// would notice if a rule were weakened or removed.

fn sample_volume() -> Volume {
  Volume { details: Details { shelfmark: "MS 1", title: "Optics" } }
}

fn sample_state() -> State {
  var sample = State {}
  sample.volumes.insert("optics", sample_volume())
  sample
}

// Returns whether the rules let Ann make this edit, if she has this role.
fn is_allowed(role: Role, make_edit: fn(edit State)) -> Bool {
  before = sample_state()
  var after = copy before, tx = saved_state.fake_tx("ann", Moment.epoch(), role.rank())
  make_edit(edit after)
  saved_state.run_rules(before, after, edit tx)
  tx.broken_rule is none
}

test "only staff can set someone else's name" {
  expect is_allowed(:scholar, db => db.names.put("ann", "Ann"))
  expect not is_allowed(:scholar, db => db.names.put("bo", "Bo"))
  expect is_allowed(:curator, db => db.names.put("bo", "Bo"))
}

test "only curators change volumes" {
  var renamed = sample_volume()
  renamed.details.title = "On Light"
  expect is_allowed(:curator, db => db.volumes.put("optics", renamed))
  expect not is_allowed(:scholar, db => db.volumes.put("optics", renamed))
}
