// Closing the day's market, which only a manager can do.
import calls
import time
import server/backend { Now, Staff, Tx }
import server/private_rows { Private }
import ../share/amounts { Dollars, Side }
import ../share/market_day { days_after, is_expired, market_date }
import ./auction/book { Lot }
import ./auction/crossing { Crossing, cross }
import ./auction/model
import ./ledger
import ./rows { Closing, Fate, HaulingCosts, Notice, Order, OrderRow, Trade, unsealed }
import ./state { State }

// All that a manager is told of the open market.
pub data Desk { market: Int, today: time.Date, offers: Int, bids: Int, may_close: Bool }

export query desk(_: Staff, db: State, now: Now) -> Desk {
  today = market_date(now)
  Desk {
    market: db.open_market,
    today,
    offers: count_open(db, :offer, today),
    bids: count_open(db, :bid, today),
    may_close: is_new_day(db, today),
  }
}

fn count_open(db: State, side: Side, today: time.Date) -> Int {
  market = db.open_market
  dated = db.orders.all_by(it => it.last_day).under((market, side.name))
  expired = dated.before((market, side.name, today)).count()
  db.orders.count_by(it => it.side, (market, side.name)) - expired
}

fn is_new_day(db: State, today: time.Date) -> Bool {
  latest = db.closings.get(db.open_market - 1) else return true
  latest.date < today
}

// The first date on which the open market can close.
pub fn first_closing_date(db: State, today: time.Date) -> time.Date {
  latest = db.closings.get(db.open_market - 1) else return today
  max(today, days_after(latest.date, 1))
}

// `market` and `date` are those that the manager was shown, so a late or second press can't close
// the next market, or use up the next day's close. This opens every order, so it returns nothing.
export mutation close(_: Staff, edit db: State, edit tx: Tx, market: Int, date: time.Date) {
  // What's closed is the market that the manager confirmed, and it gets the date that they
  // confirmed.
  claim if succeeds {
    market == (old db).open_market and db.closings.row(market)?.date == date
  }

  if market < db.open_market {
    fail calls.invalid("Market {market} has already been closed.")
  }

  if market > db.open_market { fail calls.invalid("That market hasn't opened yet.") }
  if date != market_date(tx.now) {
    fail calls.invalid("The date has changed, so the market is still open.")
  }

  if not is_new_day(db, date) {
    fail calls.invalid("A market has already closed today. This one can close tomorrow.")
  }

  closing = make_trades(edit db, market, tx.now)
  tell_of_pauses(edit db, edit tx, market, closing)
  carry_over(edit db, market, closing)
  db.closings.insert(market, closing)
  db.open_market = market + 1
}

// Saves a trade for each order that's filled, and returns how the market ended.
fn make_trades(edit db: State, market: Int, now: Moment) -> Closing {
  spec is_fresh = ledger.has_no_trades(old db, market)
  claim if is_fresh { ledger.is_fair_close(db, market, result) }

  (date, hauling) = (market_date(now), hauling_now(db))
  orders = oldest_first(db, market, date)
  lots = as_lots(orders, hauling)
  Crossing { price, tons, fills } = cross(lots)
  save_trades(edit db, market, orders, fills)

  proof permutation_map(
    orders,
    ledger.orders_in(db, market, date),
    row => ledger.lot_of(row, hauling),
  )
  proof permutation_has_same_items(orders, ledger.orders_in(db, market, date))
  proof model.order_is_ignored(lots, ledger.lots_in(db, market, date, hauling))
  prove every i in 0..lots.size { fills[i] <= tons } by {
    model.fill_is_within_total(lots, fills, i)
  }

  prove every side: Side {
    if is_fresh { ledger.side_total(db, market, side) == tons }
  } by {
    ledger.trades_add_up(db, market, date, orders, lots, fills, side)
  }

  Closing {
    date,
    closed_at: now,
    price: if tons > 0 { some(Dollars.units(price)) } else { none },
    tons,
    hauling,
    paused_depots: paused_now(db),
  }
}

fn hauling_now(db: State) -> HaulingCosts {
  claim ledger.is_depots_hauling(db, result)

  HaulingCosts { by_depot: Map.of(db.depots.all().to_list(), ((id, depot)) => (id, depot.hauling)) }
}

fn paused_now(db: State) -> List<Text> {
  db.depots.all().to_list().filter(((_, depot)) => not depot.is_taking_offers).map(row => row.0)
}

// The orders that take part in a close. The oldest go first, since they get the odd tons.
fn oldest_first(db: State, market: Int, date: time.Date) -> List<OrderRow> {
  claim is_permutation(result, ledger.orders_in(db, market, date))
  claim result.all_distinct(row => row.0)
  claim every (key, order) in result {
    key.0 == market and identical(db.orders.row(key), some(order))
  }

  all_orders = db.orders.all().under(market).to_list()
  orders = all_orders.filter(((_, sealed)) => not is_expired(unsealed(sealed).last_day, date))
  proof same_members_sorted(orders, ledger.orders_in(db, market, date), (a, b) => a.0 < b.0)
  orders.sorted_by(((_, sealed)) => unsealed(sealed).entered_at)
}

fn as_lots(orders: [OrderRow], hauling: HaulingCosts) -> List<Lot> {
  claim identical(result, orders.map(row => ledger.lot_of(row, hauling)))

  orders.map(((_, sealed)) => {
    Order { side, depot_id, tons, limit, .. } = unsealed(sealed)
    Lot { side, tons, limit, hauling: hauling.cost_from(depot_id) }
  })
}

fn save_trades(edit db: State, market: Int, orders: [OrderRow], fills: [Int]) {
  proved require fills.size == orders.size and orders.all_distinct(row => row.0)
  proved require every (key, order) in orders {
    key.0 == market and identical(db.orders.row(key), some(order))
  }

  spec is_fresh = ledger.has_no_trades(old db, market)
  claim if is_fresh { ledger.trades_match_orders(db, market) }
  claim if is_fresh {
    every i, (key, _) in orders { ledger.tons_traded(db, key) == fills[i] }
  }

  for i, ((_, id), sealed) in orders {
    invariant if is_fresh { ledger.trades_match_orders(db, market) }
    invariant if is_fresh {
      every j, (key, _) in orders {
        ledger.tons_traded(db, key) == if j < i { fills[j] } else { 0 }
      }
    }

    if fills[i] == 0 { continue }
    order = unsealed(sealed)
    trade = Trade { side: order.side, depot_id: order.depot_id, tons: fills[i] }
    db.trades.insert((market, id), Private(sealed.owner, trade))
  }
}

fn carry_over(edit db: State, market: Int, closing: Closing) {
  carried = rests_of(db, db.orders.all().under(market).to_list(), closing, :carried)
  for id, rest in carried { db.orders.insert((market + 1, id), rest) }
}

// Gives one notice to each farmer who has tons that would have been carried, but for a pause.
fn tell_of_pauses(edit db: State, edit tx: Tx, market: Int, closing: Closing) {
  // The store's ids count up within a change, so an id each would tell a farmer how many others got
  // a notice.
  close_id = tx.new_id()
  for trader_id in Set.of(db.orders.all().under(market).values().map(order => order.owner)) {
    theirs = db.orders.all_with_key(it => it.trader, (trader_id, market)).to_list()
    orders = rests_of(db, theirs, closing, :depot_paused)
    if orders.size == 0 { continue }
    notice = Notice { market, date: closing.date, reason: :depot_paused, orders }
    db.notices.insert("{close_id}-{trader_id}", Private(trader_id, notice))
  }
}

// What's left of each of these orders that met this fate, by id.
fn rests_of(
  db: State,
  orders: [OrderRow],
  closing: Closing,
  fate: Fate,
) -> Map<Text, Private<Order>> {
  var rests = Map<Text, Private<Order>>()
  for (key, sealed) in orders {
    order = unsealed(sealed)
    filled = db.trades.get(key).map(trade => Int(unsealed(trade).tons)) else 0
    if closing.fate_of(order, filled) != fate { continue }
    rest = Order { ..order, tons: order.tons - filled, traded_before: order.traded_before + filled }
    rests[key.1] = Private(sealed.owner, rest)
  }

  rests
}
