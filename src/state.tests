// These tests break each rule in `State.rules` on purpose. The mutations never do, so nothing else
// would notice if a rule were weakened or removed.

fn is_allowed(user_id: Str, role: Role, make_edit: fn(edit State)) -> Bool {
  var before = State {}
  spot = Spot { house: 14, street: "Elm Street", surface: :sidewalk }
  before.requests.insert(1, Request { spot, reported_on: 0, is_hazardous: false })
  var after = copy before, tx = saved_state.fake_tx(user_id, Moment.epoch(), role.rank())
  make_edit(edit after)
  saved_state.run_rules(before, after, edit tx)
  tx.broken_rule is none
}

test "only a coordinator can set someone else's name" {
  expect is_allowed("ann", :resident, db => db.names.put("ann", "Ann"))
  expect not is_allowed("bo", :crew, db => db.names.put("ann", "Ann"))
  expect is_allowed("bo", :coordinator, db => db.names.put("ann", "Ann"))
}

test "a request is never deleted" {
  expect not is_allowed("cora", :admin, db => db.requests.remove(1))
}
