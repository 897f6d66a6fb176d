// The depots, and what it costs to haul from each. Every member sees them, and managers keep them.
import calls { Edit }
import fields
import server/backend { Staff, Tx, User }
import ../share/amounts { Hauling }
import ./access
import ./rows { Depot, DepotName, look_key, tidy_name }
import ./state { State }

pub data Details { name: DepotName, hauling: Hauling, is_taking_offers: Bool = true }
pub data ListedDepot { key id: Text, details: Details }

pub Details is fields.Fields
pub ListedDepot is fields.Fields

fn Details.new(depot: Depot) -> Details {
  Details { name: depot.name, hauling: depot.hauling, is_taking_offers: depot.is_taking_offers }
}

pub fn depot_name(db: State, id: Str) -> Text {
  db.depots.get(id)?.name else panic("a depot is never deleted")
}

// They're in the order of their names.
export query list(user: User, db: State) -> List<ListedDepot> {
  _ = access.member(user)
  by_name = db.depots.all_by(it => it.name)
  by_name.map(row => ListedDepot { id: row.key(), details: Details(row.value()) })
}

export mutation add(_: Staff, edit db: State, edit tx: Tx, details: Details) -> Text {
  id = tx.new_id()
  _ = save(edit db, id, details)
  id
}

export mutation update(_: Staff, edit db: State, id: Text, change: Edit<Details>) -> Details {
  saved = db.depots.get(id) else fail calls.not_found("There's no such depot.")
  save(edit db, id, change.over(Details(saved)))
}

// Returns the details as they were saved.
fn save(edit db: State, id: Str, details: Details) -> Details {
  Details { name, hauling, is_taking_offers } = details
  depot = Depot { name: checked_name(db, id, name), hauling, is_taking_offers }
  db.depots.put(id, depot)
  Details(depot)
}

fn checked_name(db: State, id: Str, typed: DepotName) -> DepotName {
  // A depot that isn't being renamed keeps its name, which in older data may look like another's.
  name = tidy_name(typed)
  if db.depots.get(id) is some(saved) and (saved.name == typed or saved.name == name) {
    return saved.name
  }

  if db.depots.all_with_key(it => it.look, look_key(name)).keys().any(other => other != id) {
    fail calls.invalid("There's already a depot with that name.", field: "name")
  }

  name
}
