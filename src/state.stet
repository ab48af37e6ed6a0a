// What the server saves, and the rules that every change has to follow. The expedition's tables are
// private to this module, so other code reaches them only through access.stet.
part access
part entry_rules
part holdings
part holdings_meaning
part meaning

import calls
import time
import server/backend { Tx, User }
import server/members
import server/saved_state
import server/store
import ../share/calendar { date_in_patagonia }
import ../share/expedition { Expedition, Way }
import ../share/network { Link }
import ../share/sketch { Spot }
import ../share/supplies { Balance, Liters, Needs, Stock }
import ../share/tallies { Tally }
import ../share/terrain { Terrain }
import ../share/words { Name, Note }
import ./entry { Entry, Placed, Review, Status }
import ./names { key_of }
import ./roles { Role }

pub type UserName = Text
  where not it.is_blank() and it.char_count() <= 100, "Enter a name of up to 100 characters."

pub data CampDetails { name: Name, directions: Note = "", spot: Spot = Spot {} }

// A camp that has been packed up is kept, since the log refers to it.
pub data Camp {
  details: CampDetails,
  is_standing: Bool = true,

  // The day of its latest packing up. The first release didn't save that.
  packed_up_on: time.Date? = none,

  // How many entries the log had when it was last set up again. A packed-up camp takes none, so its
  // entries up to that number are just those that were handed in before it was packed up.
  set_up_after: Int? = none,
}

pub fn Camp.was_packed_up(self) -> Bool { not @is_standing or @set_up_after is not none }

// Packing up means that everything has left the camp, so an entry from before then says nothing.
pub fn Camp.may_use(self, placed: Placed) -> Bool {
  if @set_up_after is some(last) and placed.first_number <= last { return false }
  if @packed_up_on is some(day) and placed.saved.tally.date < day { return false }
  @is_standing
}

// `from` and `to` are camps' ids.
pub data RouteDetails {
  name: Name,
  terrain: Terrain = :river,
  from: Text,
  to: Text,
  note: Note = "",
}

// `revision` is new at each closing and reopening, so that a late Close can't undo a newer Reopen.
pub data Route { details: RouteDetails, is_open: Bool = true, revision: Text = "" }

pub data RouteIndexes { camp: store.Index<Text> }

pub RouteIndexes is store.Indexes<Text, Route> {
  fn add_keys(edit self, _id: Text, route: Route) {
    @camp.add(route.details.from)
    @camp.add(route.details.to)
  }
}

// Each is by a camp's id, and a carry is found under both of its camps.
pub data EntryIndexes {
  camp: store.Index<Text>,
  accepted_count: store.Index<Text>,
  accepted_load: store.Index<Text>,
}

pub EntryIndexes is store.Indexes<Int, Entry> {
  fn add_keys(edit self, _number: Int, saved: Entry) {
    @camp.add(saved.tally.camp_id)
    if saved.tally.kind is :carried(to) { @camp.add(to) }
    if saved.status is not :accepted { return }

    match saved.tally.kind {
      :count => @accepted_count.add(saved.tally.camp_id)
      :used_up => @accepted_load.add(saved.tally.camp_id)
      :carried(to) => {
        @accepted_load.add(saved.tally.camp_id)
        @accepted_load.add(to)
      }
    }
  }
}

pub type State {
  // By user id. These are shown to other members, and email addresses aren't.
  pub names: store.Table<Text, UserName> = store.Table(),
  camps: store.Table<Text, Camp> = store.Table(),
  base_id: Text? = none,
  needs: Needs? = none,
  routes: store.Table<Text, Route, store.InMemory, RouteIndexes> = store.Table(),

  // The counts and the loads, by number.
  log: store.Table<Int, Entry, store.InMemory, EntryIndexes> = store.Table(),
}

// The log is saved under the name that it had before there were loads.
pub State is store.Tables { log as "counts" }

pub const database = saved_state.Database<State>.new()

// Users sign in with an email address that they've shown is theirs. Their session is in a cookie.
pub const store_options: saved_state.Options = saved_state.Options {
  members: members.Options {
    token_transport: :cookie,
    names: :confirmed_emails,
    top_role: Role.leader.rank(),  // So that a leader who leaves can be removed by another.
  },
}

pub State is saved_state.Stored {
  keeps_members = true
  keeps_jobs = true
  staff_role = Role.quartermaster.rank()  // The lowest rank for an export that takes `Staff`.

  // Each rule is checked after every change. With `proved require`, no mutation can break it.
  fn rules(before: State, after: State, edit tx: saved_state.Tx) {
    State { names, camps, base_id, needs, routes, log } = after
    is_quartermaster = tx.role >= Role.quartermaster.rank()

    only_own_name = names.all_changes(before.names, (member_id, _, _) => member_id == tx.user_id)
    tx.guard_rule(
      "only a quartermaster can set someone else's name",
      only_own_name or is_quartermaster,
    )

    kept_names = tx.keeps_rule("nobody takes another's name", are_user_names_free(before, after))
    proved require kept_names

    is_plan_unchanged = camps.all_changes(before.camps, (_, _, _) => false)
      and base_id == before.base_id
      and needs == before.needs
      and routes.all_changes(before.routes, (_, _, _) => false)
    kept_plan = tx.keeps_rule(
      "only a quartermaster records the camps, routes and needs",
      is_quartermaster or is_plan_unchanged,
    )
    proved require kept_plan

    kept_packing = tx.keeps_rule(
      "packing up and setting up again are recorded, and never forgotten",
      camps.all_changes(before.camps, (_, was, now) => records_packing(was, now, before, tx)),
    )
    proved require kept_packing

    kept_camp_names = tx.keeps_rule("no two camps share a name", are_camp_names_free(before, after))
    proved require kept_camp_names

    kept_route_names =
      tx.keeps_rule("no two routes share a name", are_route_names_free(before, after))
    proved require kept_route_names

    kept_honest = tx.keeps_rule(
      "a new entry is in its author's name, waits for review, and isn't dated in the future",
      log.all_changes(before.log, (_, was, now) => is_honestly_handed_in(was, now, tx)),
    )
    proved require kept_honest

    kept_standing = tx.keeps_rule(
      "a new entry is of a standing camp",
      log.all_new_values(before.log, it => it.tally.camp_id, id => after.is_standing(id)),
    )
    proved require kept_standing

    kept_loads = tx.keeps_rule(
      "a new load isn't empty, and is only carried to another standing camp",
      log.all_new_values(before.log, it => it.tally, tally => is_sound_load(tally, after)),
    )
    proved require kept_loads

    kept_tallies = tx.keeps_rule(
      "what an entry says is never changed or deleted",
      log.all_changes(before.log, (_, was, now) => says_the_same(was, now)),
    )
    proved require kept_tallies

    kept_moves = tx.keeps_rule(
      "only a quartermaster reviews an entry, and only its author takes it back",
      log.all_changes(before.log, (_, was, now) => is_moved_by_right(was, now, tx)),
    )
    proved require kept_moves

    kept_corrections = tx.keeps_rule(
      "a correction names its author's own entry, and marks that corrected",
      log.all_changes(before.log, (_, was, now) => corrects_own_entry(was, now, before, after)),
    )
    proved require kept_corrections

    kept_successors = tx.keeps_rule(
      "an entry that's marked corrected gets just one correction",
      log.all_changes(before.log, (number, _, _) => has_one_successor(number, before, after)),
    )
    proved require kept_successors
  }

  // These say how rows agree with each other, so a new release also tests them on the saved rows.
  fn invariants(before: State, after: State, edit checks: saved_state.Checks) {
    kept_base = checks.keeps_rule("there's a base, and it's standing", base_stands(before, after))
    proved require kept_base

    kept_ends =
      checks.keeps_rule("a route joins two standing camps", routes_join_camps(before, after))
    proved require kept_ends

    kept_numbers =
      checks.keeps_rule("entries are numbered from 1, with no gaps", are_numbered(before, after))
    proved require kept_numbers

    kept_camps = checks.keeps_rule(
      "an entry is of a recorded camp, and no camp is deleted",
      entries_have_camps(before, after),
    )
    proved require kept_camps

    proved require if before.is_valid() and checks.have_passed() { after.is_valid() }
  }
}

// A proof starts from any rows at all, so this looks only at what the change did.
fn base_stands(before: State, after: State) -> Bool {
  base_id = after.base_id else {
    has_no_new_camp =
      after.camps.all_changes(before.camps, (_, old_camp, _) => old_camp is not none)
    return before.base_id is none and has_no_new_camp
  }

  after.is_standing(base_id) or (before.base_id == base_id and not before.is_standing(base_id))
}

fn records_packing(old_camp: Camp?, new_camp: Camp?, before: State, tx: Tx) -> Bool {
  now = new_camp else return true
  was = old_camp
    else return now.is_standing and now.packed_up_on is none and now.set_up_after is none
  (now.packed_up_on, now.set_up_after) == match (was.is_standing, now.is_standing) {
    (true, false) => (some(date_in_patagonia(tx.now)), was.set_up_after)
    (false, true) => (was.packed_up_on, some(before.log.size()))
    else => (was.packed_up_on, was.set_up_after)
  }
}

fn routes_join_camps(before: State, after: State) -> Bool {
  are_ends_standing = after.routes.all_new_values(
    before.routes,
    route => (route.details.from, route.details.to),
    ((from, to)) => from != to and after.is_standing(from) and after.is_standing(to),
  )
  are_ends_standing and after.camps.all_changes(before.camps, (id, _, _) => {
    was_packed_up = before.is_standing(id) and not after.is_standing(id)
    not was_packed_up or after.routes.count_by(it => it.camp, id) == 0
  })
}

fn are_user_names_free(before: State, after: State) -> Bool {
  after.names.all_changes(before.names, (id, was, now) => {
    name = now else return true
    was == name or after.names.all()
      .to_list()
      .all(((other_id, other)) => { other_id == id or key_of(other) != key_of(name) })
  })
}

fn are_camp_names_free(before: State, after: State) -> Bool {
  after.camps.all_changes(before.camps, (id, was, now) => {
    name = now?.details.name else return true
    was?.details.name == name or after.camps.all()
      .to_list()
      .all(((other_id, other)) => { other_id == id or key_of(other.details.name) != key_of(name) })
  })
}

fn are_route_names_free(before: State, after: State) -> Bool {
  after.routes.all_changes(before.routes, (id, was, now) => {
    name = now?.details.name else return true
    was?.details.name == name or after.routes.all()
      .to_list()
      .all(((other_id, other)) => { other_id == id or key_of(other.details.name) != key_of(name) })
  })
}

fn State.is_standing(self, camp_id: Str) -> Bool { @camps.get(camp_id)?.is_standing == true }
