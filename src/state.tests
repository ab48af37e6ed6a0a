// These tests break each rule on purpose. The mutations never do, so nothing else would notice if a
// rule were weakened or removed.
import ../share/supplies { Stock }

fn camp_named(name: Name) -> Camp { Camp { details: CampDetails { name } } }

fn sample_state() -> State {
  var sample = State { base_id: "base" }
  sample.camps.insert("base", camp_named("Base"))
  sample.camps.insert("lake", camp_named("Lake"))
  sample.camps.insert("ice", camp_named("Ice"))
  join(edit sample, "base", "ice")
  sample.log.insert(1, count_by_ana(1, :waiting))
  sample.log.insert(2, count_by_ana(2, :accepted))
  sample
}

fn count_by_ana(number: Int, status: Status, counted_at: Moment = Moment.epoch()) -> Entry {
  tally = Tally {
    camp_id: "ice",
    date: date_in_patagonia(counted_at),
    stock: Stock { meals: 9, fuel: 1 },
  }

  Entry { number, tally, author_id: "ana", handed_in_at: Moment.epoch(), status }
}

fn join(edit db: State, from: Str, to: Str) {
  db.routes.put("ford", Route { details: RouteDetails { name: "Ford", from, to } })
}

// Returns the first rule that stops `user_id` from making this edit. Quim is the quartermaster.
fn rule_broken_from(before: State, user_id: Str, make_edit: fn(edit State)) -> Text? {
  role = if user_id == "quim" { Role.quartermaster } else { Role.member }
  var after = copy before, tx = saved_state.fake_tx(user_id, Moment.epoch(), role.rank())
  make_edit(edit after)
  saved_state.run_rules(before, after, edit tx)
  tx.broken_rule.map(rule => Text(rule.text()))
}

fn rule_broken_by(user_id: Str, make_edit: fn(edit State)) -> Text? {
  rule_broken_from(sample_state(), user_id, make_edit)
}

fn is_allowed(user_id: Str, make_edit: fn(edit State)) -> Bool {
  rule_broken_by(user_id, make_edit) is none
}

fn is_only_for_quartermaster(make_edit: fn(edit State)) -> Bool {
  is_allowed("quim", make_edit) and not is_allowed("ana", make_edit)
}

test "only a quartermaster can set someone else's name" {
  expect is_allowed("ana", db => db.names.put("ana", "Ana"))
  expect is_only_for_quartermaster(db => db.names.put("bo", "Bo"))
}

test "nobody takes another's name" {
  var named = sample_state()
  named.names.put("bo", "Bo")
  expect rule_broken_from(named, each("ana", "quim"), db => db.names.put("ana", " BO"))
    == "nobody takes another's name"
  expect rule_broken_from(named, "bo", db => db.names.put("bo", "BO")) is none
}

test "only a quartermaster records the camps, routes and needs" {
  expect is_only_for_quartermaster(db => { db.needs = Needs { meals: 1, fuel: 1 } })
  expect is_only_for_quartermaster(db => join(edit db, "base", "lake"))
  expect is_only_for_quartermaster(db => db.routes.remove("ford"))
  expect is_only_for_quartermaster(db => db.camps.put(each("lake", "col"), camp_named("Col")))
  expect is_only_for_quartermaster(db => { db.base_id = "lake" })
}

test "no two camps share a name, and no two routes do" {
  expect rule_broken_by("quim", db => db.camps.put(each("lake", "col"), camp_named("ICE")))
    == "no two camps share a name"
  second = Route { details: RouteDetails { name: " ford", from: "base", to: "lake" } }
  expect rule_broken_by("quim", db => db.routes.put("wade", second)) == "no two routes share a name"
}

fn pack_up(edit db: State, id: Str) {
  expect db.camps.update(id, camp => {
    camp.is_standing = false
    camp.packed_up_on = date_in_patagonia(Moment.epoch())
  })
}

test "packing up and setting up again are recorded, and never forgotten" {
  rule = "packing up and setting up again are recorded, and never forgotten"
  undated = Camp { ..camp_named("Lake"), is_standing: false }
  expect rule_broken_by("quim", db => db.camps.put("lake", undated)) == rule

  var season = sample_state()
  pack_up(edit season, "lake")
  packed = season.camps.get("lake") else never
  again = Camp { ..packed, is_standing: true, set_up_after: 2 }
  expect rule_broken_from(season, "quim", db => db.camps.put("lake", again)) is none

  forgetful = each(
    Camp { ..again, set_up_after: none },
    Camp { ..again, set_up_after: 1 },
    Camp { ..again, packed_up_on: none },
  )
  expect rule_broken_from(season, "quim", db => db.camps.put("lake", forgetful)) == rule
  season.camps.put("lake", again)
  expect rule_broken_from(season, "quim", db => db.camps.put("lake", forgetful)) == rule
}

test "there's a base, and it's standing" {
  expect is_allowed("quim", db => pack_up(edit db, "lake"))
  expect not is_allowed("quim", db => pack_up(edit db, "base"))
  expect not is_allowed("quim", db => db.camps.remove("base"))
  expect not is_allowed("quim", db => { db.base_id = "nowhere" })
  expect not is_allowed("quim", db => { db.base_id = none })
}

test "a route joins two standing camps" {
  expect not is_allowed("quim", db => join(edit db, "base", each("base", "nowhere")))
  expect not is_allowed("quim", db => join(edit db, "nowhere", "base"))
  expect not is_allowed("quim", db => pack_up(edit db, "ice"))
}

test "a new entry is in its author's name, waits for review, and isn't dated in the future" {
  expect is_allowed("ana", db => db.log.put(3, count_by_ana(3, :waiting)))
  expect not is_allowed(each("bo", "quim"), db => db.log.put(3, count_by_ana(3, :waiting)))
  expect not is_allowed("ana", db => db.log.put(3, count_by_ana(3, :accepted)))
  tomorrows = count_by_ana(3, :waiting, counted_at: Moment.epoch() + 24h)
  expect not is_allowed("ana", db => db.log.put(3, tomorrows))
}

test "a new entry has no review, and says when it was really handed in" {
  honest = count_by_ana(3, :waiting)
  forged = each(
    Entry { ..honest, review: Review { reviewer_id: "quim", at: Moment.epoch() } },
    Entry { ..honest, handed_in_at: Moment.epoch() + 1h },
  )
  expect not is_allowed("ana", db => db.log.put(3, forged))
}

test "a new entry is of a standing camp" {
  var packed = sample_state(), added = count_by_ana(3, :waiting)
  pack_up(edit packed, "lake")
  added.tally.camp_id = each("lake", "nowhere")
  expect rule_broken_from(packed, "ana", db => db.log.put(3, added))
    == "a new entry is of a standing camp"
}

fn load_by_ana(kind: tallies.Kind, stock: Stock = Stock { meals: 0, fuel: 0.01 }) -> Entry {
  added = count_by_ana(3, :waiting)
  Entry { ..added, tally: Tally { ..added.tally, kind, stock } }
}

test "a new load isn't empty, and is only carried to another standing camp" {
  var packed = sample_state()
  pack_up(edit packed, "lake")
  sound = load_by_ana(each(:used_up, :carried("base")))
  expect rule_broken_from(packed, "ana", db => db.log.put(3, sound)) is none

  unsound = each(
    load_by_ana(sound.tally.kind, stock: Stock { meals: 0, fuel: 0 }),
    load_by_ana(:carried("ice")),
    load_by_ana(:carried("lake")),
    load_by_ana(:carried("nowhere")),
  )
  expect rule_broken_from(packed, "ana", db => db.log.put(3, unsound))
    == "a new load isn't empty, and is only carried to another standing camp"
}

test "entries are numbered from 1, with no gaps" {
  (key, number) = each((0, 0), (4, 4), (3, 2))
  expect rule_broken_by("ana", db => db.log.put(key, count_by_ana(number, :waiting)))
    == "entries are numbered from 1, with no gaps"
}

test "an entry is of a recorded camp, and no camp is deleted" {
  expect rule_broken_by("quim", db => db.camps.remove("lake"))
    == "an entry is of a recorded camp, and no camp is deleted"

  // Only a start could meet this row, since another rule refuses it in a change.
  var stray = sample_state(), added = count_by_ana(3, :waiting)
  added.tally.camp_id = "nowhere"
  stray.log.put(3, added)
  expect not entries_have_camps(sample_state(), stray)
  stray.log.put(3, load_by_ana(:carried(each("nowhere", "ice"))))
  expect not entries_have_camps(sample_state(), stray)
}

test "what an entry says is never changed or deleted" {
  user_id = each("ana", "quim")
  expect not is_allowed(user_id, db => db.log.remove(1))
  expect not is_allowed(user_id, db => {
    _ = db.log.update(1, it => { it.tally.stock.meals = 90 })
  })
}

fn move(edit db: State, number: Int, status: Status, by: Str? = none, reason: Note = "") {
  review = by.map(reviewer_id => Review { reviewer_id, at: Moment.epoch(), reason })
  db.log.put(number, Entry { ..count_by_ana(number, status), review })
}

test "only a quartermaster reviews an entry, in their own name, and a return says why" {
  expect is_allowed("quim", db => move(edit db, 1, :accepted, by: "quim"))
  expect is_allowed("quim", db => move(edit db, each(1, 2), :returned, by: "quim", reason: "Wet"))
  expect not is_allowed(
    "ana",
    db => move(edit db, 1, each(:accepted, :returned), by: "ana", reason: "Wet"),
  )
  expect not is_allowed("quim", db => move(edit db, 1, :accepted, by: "bo"))
  expect not is_allowed("quim", db => move(edit db, 1, :returned, by: "quim", reason: " "))
}

fn add_correction(edit db: State, of: Int, by: Str = "ana") {
  number = db.log.size() + 1
  db.log.insert(number, Entry { ..count_by_ana(number, :waiting), author_id: by, corrects: of })
}

fn take_back(edit db: State, number: Int, status: Status, by: Str = "ana") {
  move(edit db, number, status)
  if status is :corrected { add_correction(edit db, number, by: by) }
}

test "only its author takes an entry back, and not once it's accepted" {
  (status, other) = (each(Status.corrected, Status.withdrawn), each("bo", "quim"))
  expect is_allowed("ana", db => take_back(edit db, 1, status))
  expect not is_allowed(other, db => take_back(edit db, 1, status, by: other))
  expect not is_allowed("ana", db => take_back(edit db, 2, status))
}

test "a correction names its author's own entry, and marks that corrected" {
  rule = "a correction names its author's own entry, and marks that corrected"
  expect rule_broken_by("ana", db => add_correction(edit db, each(1, 2, 3, 99))) == rule

  expect rule == rule_broken_by("ana", db => {
    move(edit db, 1, :corrected)
    db.log.put(3, Entry { ..load_by_ana(:used_up), corrects: 1 })
  })

  var corrected = sample_state()
  take_back(edit corrected, 1, :corrected)
  expect rule_broken_from(corrected, "ana", db => add_correction(edit db, 1)) == rule

  // Another rule refuses this first, so it's put to this one alone.
  var by_bo = sample_state()
  take_back(edit by_bo, 1, :corrected, by: "bo")
  expect not corrects_own_entry(none, by_bo.log.get(3), sample_state(), by_bo)
}

test "an entry that's marked corrected gets just one correction" {
  rule = "an entry that's marked corrected gets just one correction"
  expect rule_broken_by("ana", db => move(edit db, 1, :corrected)) == rule
  expect rule == rule_broken_by("ana", db => {
    take_back(edit db, 1, :corrected)
    add_correction(edit db, 1)
  })
}
