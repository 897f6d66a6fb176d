// A closed market's trades as a manager needs them: whom to pay, whom to bill and what to haul.
import fields
import server/backend { Staff }
import ../share/amounts { Dollars, Side }
import ./access
import ./account
import ./depots { depot_name }
import ./prices { closing_of }
import ./state { database }

// `hauling` is for all the tons. `amount` is what a farmer is owed after that, or what a mill owes.
// The email address tells apart two people with the same name.
pub data Line {
  key id: Text,
  trader: Text,
  email: Text,
  side: Side,
  depot: Text,
  tons: Int,
  hauling: Dollars,
  amount: Dollars,
}

pub Line is fields.Fields

export query lines(staff: Staff, market: Int) -> List<Line> {
  (db, accounts) = (database.state(), database.members())
  closing = closing_of(db, market)
  price = closing.price else return []
  unsorted = access.all_trades(staff, db, market).map((access.OwnedTrade { id, owner, trade }) => {
    hauling = closing.hauling.cost_from(trade.depot_id) * trade.tons
    Line {
      id,
      trader: account.name_of(db, owner),
      email: accounts.get(owner)?.name else "",
      side: trade.side,
      depot: trade.depot_id.map(depot_id => depot_name(db, depot_id)) else "",
      tons: trade.tons,
      hauling,
      amount: price * trade.tons - hauling,
    }
  })

  unsorted.sorted_by(line => (line.depot[..], line.trader[..], -line.tons))
}
