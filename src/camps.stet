// The camps at which supplies are cached.
import calls { Edit, Seen }
import server/backend { Tx, User }
import ../share/calendar { date_in_patagonia }
import ../share/supplies { Balance }
import ../share/tallies { Tally }
import ./names
import ./state { State, quartermaster_to }

pub type Details = state.CampDetails

// `in_use` is the count that the camp uses, and `balance` is that with the loads since.
pub data Camp {
  key id: Text,
  details: Details,
  is_base: Bool,
  is_standing: Bool,
  was_packed_up: Bool,
  in_use: Tally?,
  balance: Balance,
}

fn shown(user: User, db: State, id: Str, camp: state.Camp) -> Camp {
  claim db.is_stock_in_use(id, result.in_use?.stock)
  claim if db.is_valid() { result.balance.units() == db.balance(id) }

  in_use = db.count_in_use(user, id)?.tally
  Camp {
    id,
    details: camp.details,
    is_base: db.base(user) == id,
    is_standing: camp.is_standing,
    was_packed_up: camp.was_packed_up(),
    balance: db.balance_from(user, id, in_use),
    in_use,
  }
}

export query list(user: User, db: State) -> List<Camp> {
  claim succeeds and result.all_distinct(camp => camp.id) and has_each_standing(db, result)
  claim succeeds and every camp in result { is_true_of(user, db, camp) }

  db.all_camps(user).map(((id, camp)) => shown(user, db, id, camp))
}

// The camps that have those ids, in the order of `list`.
pub fn among(user: User, db: State, ids: [Text]) -> List<Camp> {
  claim succeeds and every id in ids {
    if db.has_camp(id) {
      any camp in result { camp.id == id }
    }
  }

  every_camp = db.all_camps(user).map(((id, camp)) => shown(user, db, id, camp))
  prove every id: Text {
    if db.has_camp(id) {
      any camp in every_camp { camp.id == id }
    }
  }

  every_camp.filter(camp => ids.has(camp.id))
}

pub spec fn is_true_of(user: User, db: State, camp: Camp) -> Bool {
  camp.is_standing == db.has_standing(camp.id)
    and camp.is_base == (db.base(user) == camp.id)
    and db.is_stock_in_use(camp.id, camp.in_use?.stock)
    and (if db.is_valid() { camp.balance.units() == db.balance(camp.id) })
}

pub spec fn has_each_standing(db: State, listed: [Camp]) -> Bool {
  every id: Text {
    if db.has_standing(id) {
      any camp in listed { camp.id == id }
    }
  }
}

export query one(user: User, db: State, id: Text) -> Camp { shown(user, db, id, db.camp(user, id)) }

export mutation add(user: User, edit db: State, edit tx: Tx, details: Details) -> Text {
  quartermaster = quartermaster_to("add a camp", tx)
  id = tx.new_id()
  check_name_is_free(user, db, id, details.name)
  db.add_camp(quartermaster, id, details)
  if db.base(user) is none { db.set_base(quartermaster, id) }
  id
}

export mutation update(
  user: User,
  edit db: State,
  edit tx: Tx,
  id: Text,
  change: Edit<Details>,
) -> Details {
  quartermaster = quartermaster_to("edit a camp", tx)
  camp = db.camp(user, id)
  details = change.over(camp.details)
  check_name_is_free(user, db, id, details.name)
  db.put_camp(quartermaster, id, state.Camp { ..camp, details })
  details
}

export mutation make_base(user: User, edit db: State, edit tx: Tx, seen: Seen<Camp>) {
  quartermaster = quartermaster_to("move base", tx)
  camp = unchanged(user, db, seen)
  if not camp.is_standing {
    fail calls.invalid("Set this camp up again before you make it base.")
  }

  db.set_base(quartermaster, seen.value.id)
}

export mutation pack_up(user: User, edit db: State, edit tx: Tx, seen: Seen<Camp>) {
  quartermaster = quartermaster_to("pack up a camp", tx)
  (id, camp) = (seen.value.id, unchanged(user, db, seen))
  if db.base(user) == id {
    fail calls.invalid("Move base to another camp before you pack this one up.")
  }

  if db.has_routes_at(user, id) {
    fail calls.invalid("Remove this camp's routes before you pack it up.")
  }

  if not camp.is_standing { return }
  packed_up_on = date_in_patagonia(tx.now)
  db.put_camp(quartermaster, id, state.Camp { ..camp, is_standing: false, packed_up_on })
}

export mutation set_up_again(user: User, edit db: State, edit tx: Tx, seen: Seen<Camp>) {
  quartermaster = quartermaster_to("set a camp up again", tx)
  camp = unchanged(user, db, seen)
  if camp.is_standing { return }
  set_up_after = db.log_size(user)
  db.put_camp(quartermaster, seen.value.id, state.Camp { ..camp, is_standing: true, set_up_after })
}

// Returns the saved camp, or refuses if it's no longer what the person was shown.
fn unchanged(user: User, db: State, seen: Seen<Camp>) -> state.Camp {
  camp = db.camp(user, seen.value.id)
  seen.check_unchanged(shown(user, db, seen.value.id, camp))
  camp
}

fn check_name_is_free(user: User, db: State, id: Str, name: Str) {
  others = db.all_camps(user).filter(((other_id, _)) => other_id != id)
  names.check_is_free(name, others.map(((_, other)) => other.details.name), "camp")
}
