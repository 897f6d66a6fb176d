// Closing the day's market, which only a manager can do.
part carry_over

import calls
import time
import server/backend { Now, Staff, Tx }
import server/private_rows { Private }
import ../share/amounts { Dollars, Fee, Side }
import ../share/fate { Fate }
import ../share/market_day { is_expired, market_date }
import ./auction/book { Lot }
import ./auction/crossing { Crossing, cross }
import ./auction/model
import ./ledger
import ./rows { Closing, HaulingCosts, Notice, Order, OrderKey, OrderRow, Trade, unsealed }
import ./state { State }

// All that a manager is told of the open market.
pub data Desk { market: Int, today: time.Date, offers: Int, bids: Int, may_close: Bool }

export query desk(_: Staff, db: State, now: Now) -> Desk {
  today = market_date(now)
  Desk {
    market: db.open_market,
    today,
    offers: count_open(db, :offer, today),
    bids: count_open(db, :bid, today),
    may_close: is_new_day(db, today),
  }
}

fn count_open(db: State, side: Side, today: time.Date) -> Int {
  market = db.open_market
  dated = db.orders.all_by(it => it.last_day).under((market, side.name))
  expired = dated.before((market, side.name, today)).count()
  db.orders.count_by(it => it.side, (market, side.name)) - expired
}

fn is_new_day(db: State, today: time.Date) -> Bool {
  latest = db.closings.get(db.open_market - 1) else return true
  latest.date < today
}

// `market` and `date` are those that the manager was shown, so a late or second press can't close
// the next market, or use up the next day's close. This opens every order, so it returns nothing.
export mutation close(_: Staff, edit db: State, edit tx: Tx, market: Int, date: time.Date) {
  // What's closed is the market that the manager confirmed, and it gets the date that they
  // confirmed.
  claim if succeeds {
    market == (old db).open_market and db.closings.row(market)?.date == date
  }

  if market < db.open_market {
    fail calls.invalid("Market {market} has already been closed.")
  }

  if market > db.open_market { fail calls.invalid("That market hasn't opened yet.") }
  if date != market_date(tx.now) {
    fail calls.invalid("The date has changed, so the market is still open.")
  }

  if not is_new_day(db, date) {
    fail calls.invalid("A market has already closed today. This one can close tomorrow.")
  }

  closing = make_trades(edit db, market, tx.now)
  tell_of_pauses(edit db, edit tx, market, closing)
  carry_over(edit db, market, market + 1, closing)
  db.closings.insert(market, closing)
  db.open_market = market + 1
}

// Saves a trade for each order that's filled, and returns how the market ended.
fn make_trades(edit db: State, market: Int, now: Moment) -> Closing {
  spec is_fresh = ledger.has_no_trades(old db, market)
  claim if is_fresh { ledger.is_fair_close(db, market, result) }

  (date, hauling, fee) = (market_date(now), hauling_now(db), db.fee)
  orders = oldest_first(db, market, date)
  lots = as_lots(orders, hauling, fee)
  Crossing { price, tons, fills } = cross(lots)
  save_trades(edit db, market, orders, fills)

  proof permutation_map(
    orders,
    ledger.orders_in(db, market, date),
    row => ledger.lot_of(row, hauling, fee),
  )
  proof permutation_has_same_items(orders, ledger.orders_in(db, market, date))
  proof model.order_is_ignored(lots, ledger.lots_in(db, market, date, hauling, fee))
  prove every i in 0..lots.size { fills[i] <= tons } by {
    model.fill_is_within_total(lots, fills, i)
  }

  prove every side: Side {
    if is_fresh { ledger.side_total(db, market, side) == tons }
  } by {
    ledger.trades_add_up(db, market, date, orders, lots, fills, side)
  }

  Closing {
    date,
    closed_at: now,
    price: if tons > 0 { some(Dollars.units(price)) } else { none },
    tons,
    hauling,
    paused_depots: paused_now(db),
    fee,
  }
}

fn hauling_now(db: State) -> HaulingCosts {
  claim ledger.is_depots_hauling(db, result)

  HaulingCosts { by_depot: Map.of(db.depots.all().to_list(), ((id, depot)) => (id, depot.hauling)) }
}

fn paused_now(db: State) -> List<Text> {
  claim ledger.are_the_paused_depots(db, result)

  db.depots.all().to_list().filter(((_, depot)) => not depot.is_taking_offers).map(row => row.0)
}

// The orders that take part in a close. The oldest go first, since they get the odd tons.
fn oldest_first(db: State, market: Int, date: time.Date) -> List<OrderRow> {
  claim is_permutation(result, ledger.orders_in(db, market, date))
  claim result.all_distinct(row => row.0)
  claim every (key, order) in result {
    key.0 == market and identical(db.orders.row(key), some(order)) and ledger.is_live(order, date)
  }

  all_orders = orders_of(db, market)
  orders = all_orders.filter(((_, sealed)) => not is_expired(unsealed(sealed).last_day, date))
  prove identical(orders, ledger.orders_in(db, market, date))
  orders.sorted_by(((_, sealed)) => unsealed(sealed).entered_at)
}

fn orders_of(db: State, market: Int) -> List<OrderRow> {
  claim identical(result, ledger.all_orders_in(db, market))
  claim result.all_distinct(row => row.0)
  claim every (key, order) in result {
    key.0 == market and identical(db.orders.row(key), some(order))
  }

  claim every id: Text {
    db.orders.row((market, id)) is none or result.any(row => row.0.1 == id)
  }

  orders = db.orders.all().under(market).to_list()
  proof same_members_sorted(orders, ledger.all_orders_in(db, market), (a, b) => a.0 < b.0)
  orders
}

fn as_lots(orders: [OrderRow], hauling: HaulingCosts, fee: Fee) -> List<Lot> {
  claim identical(result, orders.map(row => ledger.lot_of(row, hauling, fee)))

  orders.map(((_, sealed)) => {
    Order { side, depot_id, tons, limit, .. } = unsealed(sealed)
    Lot { side, tons, limit, hauling: hauling.cost_from(depot_id), fee }
  })
}

fn save_trades(edit db: State, market: Int, orders: [OrderRow], fills: [Int]) {
  proved require fills.size == orders.size and orders.all_distinct(row => row.0)
  proved require every (key, order) in orders {
    key.0 == market and identical(db.orders.row(key), some(order))
  }

  spec is_fresh = ledger.has_no_trades(old db, market)
  claim if is_fresh {
    ledger.trades_match_orders(db, market) and trades_only(db, market, orders)
  }

  claim if is_fresh {
    every i, (key, _) in orders { ledger.tons_traded(db, key) == fills[i] }
  }

  for i, ((_, id), sealed) in orders {
    invariant if is_fresh {
      ledger.trades_match_orders(db, market) and trades_only(db, market, orders)
    }

    invariant if is_fresh {
      every j, (key, _) in orders {
        ledger.tons_traded(db, key) == if j < i { fills[j] } else { 0 }
      }
    }

    if fills[i] == 0 { continue }
    order = unsealed(sealed)
    trade = Trade { side: order.side, depot_id: order.depot_id, tons: fills[i] }
    db.trades.insert((market, id), Private(sealed.owner, trade))
  }
}

spec fn trades_only(db: State, market: Int, orders: [OrderRow]) -> Bool {
  every key: OrderKey {
    key.0 != market or db.trades.row(key) is none or orders.any(row => row.0 == key)
  }
}
