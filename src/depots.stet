// The depots, and what it costs to haul from each.
import fields
import server/backend { User }
import ../share/amounts { Hauling }
import ./access
import ./state { State }

pub data ListedDepot { key id: Text, name: Text, hauling: Hauling, is_taking_offers: Bool }

pub ListedDepot is fields.Fields

// They're in the order of their names.
export query list(user: User, db: State) -> List<ListedDepot> {
  _ = access.member(user)
  db.depots.all_by(it => it.name).map(row => {
    state.Depot { name, hauling, is_taking_offers } = row.value()
    ListedDepot { id: row.key(), name, hauling, is_taking_offers }
  })
}
