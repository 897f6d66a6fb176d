// Closing the day's market, which only a manager can do.
import calls
import time
import server/backend { Now, Staff, Tx }
import server/private_rows { Private }
import ../share/amounts { Dollars, Side }
import ../share/market_day { market_date }
import ./auction/book { Lot }
import ./auction/crossing { cross }
import ./rows { Closing, HaulingCosts, Trade, unsealed }
import ./state { State }

// All that a manager is told of the open market.
pub data Desk { market: Int, today: time.Date, offers: Int, bids: Int, may_close: Bool }

export query desk(_: Staff, db: State, now: Now) -> Desk {
  today = market_date(now)
  Desk {
    market: db.open_market,
    today,
    offers: count_open(db, :offer),
    bids: count_open(db, :bid),
    may_close: is_new_day(db, today),
  }
}

fn count_open(db: State, side: Side) -> Int {
  db.orders.count_by(it => it.side, (db.open_market, side.name))
}

fn is_new_day(db: State, today: time.Date) -> Bool {
  latest = db.closings.get(db.open_market - 1) else return true
  latest.date < today
}

// `market` is the one that the manager was shown, so a late or second press can't close the next.
// This opens every order, so it returns nothing.
export mutation close(_: Staff, edit db: State, edit tx: Tx, market: Int) {
  if market < db.open_market {
    fail calls.invalid("Market {market} has already been closed.")
  }

  if market > db.open_market { fail calls.invalid("That market hasn't opened yet.") }
  if not is_new_day(db, market_date(tx.now)) {
    fail calls.invalid("A market has already closed today. This one can close tomorrow.")
  }

  hauling = HaulingCosts {
    by_depot: Map.of(db.depots.all().to_list(), ((id, depot)) => (id, depot.hauling)),
  }

  (price, tons) = make_trades(edit db, market, hauling)
  db.closings.insert(market, Closing {
    date: market_date(tx.now),
    closed_at: tx.now,
    price,
    tons,
    hauling,
  })

  db.open_market = market + 1
}

// Saves a trade for each order that's filled, and returns the price and the tons.
fn make_trades(edit db: State, market: Int, hauling: HaulingCosts) -> (Dollars?, Int) {
  // The oldest go first, since they get the odd tons.
  orders =
    db.orders.all().under(market).to_list().sorted_by(((_, sealed)) => unsealed(sealed).entered_at)
  crossing = cross(orders.map(((_, sealed)) => {
    rows.Order { side, depot_id, tons, limit, .. } = unsealed(sealed)
    Lot { side, tons, limit, hauling: hauling.cost_from(depot_id) }
  }))

  for i, ((_, id), sealed) in orders {
    if crossing.fills[i] == 0 { continue }
    order = unsealed(sealed)
    trade = Trade { side: order.side, depot_id: order.depot_id, tons: crossing.fills[i] }
    db.trades.insert((market, id), Private(sealed.owner, trade))
  }

  (if crossing.tons > 0 { some(Dollars.units(crossing.price)) } else { none }, crossing.tons)
}
