// The camps at which supplies are cached.
import calls
import unicode
import server/backend { Tx, User }
import ./state { State, quartermaster_to }

pub type Details = state.CampDetails

pub data Camp { key id: Text, details: Details, is_base: Bool }

export query list(user: User, db: State) -> List<Camp> {
  db.all_camps(user)
    .map(((id, camp)) => Camp { id, details: camp.details, is_base: db.base(user) == id })
}

export mutation add(user: User, edit db: State, edit tx: Tx, details: Details) -> Text {
  quartermaster = quartermaster_to("add a camp", tx)
  id = tx.new_id()
  check_name_is_free(user, db, id, details.name)
  db.put_camp(quartermaster, id, state.Camp { details })
  id
}

fn check_name_is_free(user: User, db: State, id: Str, name: Str) {
  for (other_id, other) in db.all_camps(user) {
    if other_id != id and unicode.name_key(other.details.name) == unicode.name_key(name) {
      fail calls.invalid("There's already a camp with that name.", field: "name")
    }
  }
}
