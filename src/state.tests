// These tests break each rule on purpose. The mutations never do, so nothing else would notice if a
// rule were weakened or removed.

fn camp_named(name: Name) -> Camp { Camp { details: CampDetails { name } } }

fn sample_state() -> State {
  var sample = State { base_id: "base" }
  sample.camps.insert("base", camp_named("Base"))
  sample.camps.insert("lake", camp_named("Lake"))
  sample.camps.insert("ice", camp_named("Ice"))
  join(edit sample, "base", "ice")
  sample
}

fn join(edit db: State, from: Str, to: Str) {
  db.routes.put("ford", Route { details: RouteDetails { name: "Ford", from, to } })
}

// Returns whether the rules let `user_id` make this edit. Quim is the quartermaster.
fn is_allowed(user_id: Str, make_edit: fn(edit State)) -> Bool {
  role = if user_id == "quim" { Role.quartermaster } else { Role.member }
  before = sample_state()
  var after = copy before, tx = saved_state.fake_tx(user_id, Moment.epoch(), role.rank())
  make_edit(edit after)
  saved_state.run_rules(before, after, edit tx)
  tx.broken_rule is none
}

fn is_only_for_quartermaster(make_edit: fn(edit State)) -> Bool {
  is_allowed("quim", make_edit) and not is_allowed("ana", make_edit)
}

test "only a quartermaster can set someone else's name" {
  expect is_allowed("ana", db => db.names.put("ana", "Ana"))
  expect is_only_for_quartermaster(db => db.names.put("bo", "Bo"))
}

test "only a quartermaster records the camps and routes" {
  expect is_only_for_quartermaster(db => join(edit db, "base", "lake"))
  expect is_only_for_quartermaster(db => db.routes.remove("ford"))
  expect is_only_for_quartermaster(db => db.camps.put(each("lake", "col"), camp_named("Col")))
  expect is_only_for_quartermaster(db => { db.base_id = "lake" })
}

fn pack_up(edit db: State, id: Str) {
  expect db.camps.update(id, camp => { camp.is_standing = false })
}

test "there's a base, and it's standing" {
  expect is_allowed("quim", db => pack_up(edit db, "lake"))
  expect not is_allowed("quim", db => pack_up(edit db, "base"))
  expect not is_allowed("quim", db => db.camps.remove("base"))
  expect not is_allowed("quim", db => { db.base_id = "nowhere" })
  expect not is_allowed("quim", db => { db.base_id = none })
}

test "a route joins two standing camps" {
  expect not is_allowed("quim", db => join(edit db, "base", each("base", "nowhere")))
  expect not is_allowed("quim", db => join(edit db, "nowhere", "base"))
  expect not is_allowed("quim", db => pack_up(edit db, "ice"))
}
