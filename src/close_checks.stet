// The run-time checks of a close, in the order of `close_rules`. They look only at the saved rows,
// and do their own sums, so that a slip in the auction or in share/charges.stet can't change them.
part of state

fn tons_balance(db: State, market: Int) -> Bool {
  closing = db.closings.get(market) else return false
  trades = db.trades.all().under(market).values().map(sealed => copy unsealed(sealed))
  Side.all.all(side => trades.filter(it => it.side == side).sum(it => it.tons) == closing.tons)
}

fn trades_honor_orders(db: State, market: Int) -> Bool {
  closing = db.closings.get(market) else return false
  db.trades.all().under(market).to_list().all(((key, trade)) => {
    db.orders.get(key) is some(order)
      and order.owner == trade.owner
      and honors(unsealed(trade), unsealed(order), closing)
  })
}

fn honors(trade: Trade, order: Order, closing: Closing) -> Bool {
  price = closing.price else return false
  if is_expired(order.last_day, closing.date) { return false }
  if trade.side != order.side or trade.depot_id != order.depot_id or trade.tons > order.tons {
    return false
  }

  match order.side {
    :offer => price - closing.hauling.cost_from(order.depot_id) - closing.fee >= order.limit
    :bid => price <= order.limit
  }
}

// An order as a close left it. `terminal_limit` includes its hauling and its fee.
data Filled { side: Side, asked: Int, tons: Int, terminal_limit: Dollars }

// This starts from the orders, and not from the trades, so it notices one that a close left out.
fn filled_orders(db: State, market: Int, closing: Closing) -> List<Filled> {
  orders = db.orders.all().under(market).to_list()
  orders
    .filter(row => not is_expired(unsealed(row.1).last_day, closing.date))
    .map(((key, sealed)) => {
      order = unsealed(sealed)
      Filled {
        side: order.side,
        asked: order.tons,
        tons: db.trades.get(key).map(trade => Int(unsealed(trade).tons)) else 0,
        terminal_limit: match order.side {
          :offer => order.limit + closing.hauling.cost_from(order.depot_id) + closing.fee
          :bid => order.limit
        },
      }
    })
}

// No farmer is left with wheat that a mill still wants, at a price that suits them both. With the
// other rules of a close, that means that no price would have traded more.
fn nothing_left_crosses(db: State, market: Int) -> Bool {
  closing = db.closings.get(market) else return false
  left = filled_orders(db, market, closing).filter(it => it.tons < it.asked)
  lowest_offer =
    left.filter(it => it.side is :offer).map(it => it.terminal_limit).min() else return true
  left.all(it => it.side is :offer or it.terminal_limit < lowest_offer)
}

fn orders_get_their_shares(db: State, market: Int) -> Bool {
  closing = db.closings.get(market) else return false
  price = closing.price else return true
  orders = filled_orders(db, market, closing)
  Side.all.all(side => is_shared_fairly(orders.filter(it => it.side == side), price))
}

fn is_shared_fairly(one_side: [Filled], price: Dollars) -> Bool {
  ahead = one_side.filter(it => if it.side is :offer {
    it.terminal_limit < price
  } else {
    it.terminal_limit > price
  })

  tied = one_side.filter(it => it.terminal_limit == price)
  (to_share, whole) = (tied.sum(it => it.tons), tied.sum(it => it.asked))
  ahead.all(it => it.tons == it.asked)
    and tied.all(it => (it.tons * whole - to_share * it.asked).abs() < whole)
}

// The unfilled tons of each order whose last day is after the close's date, under that order's key.
fn standing_rests(db: State, market: Int, closing: Closing) -> List<OrderRow> {
  db.orders.all().under(market).to_list().filter_map(((key, sealed)) => {
    var rest = copy unsealed(sealed)
    if (try rest.last_day) <= closing.date { return none }
    if db.trades.get(key) is some(trade) {
      rest.tons = try Tons.of(rest.tons - unsealed(trade).tons)
      rest.traded_before += unsealed(trade).tons
    }

    (key, Private(sealed.owner, rest))
  })
}

fn next_market_has_the_rests(db: State, market: Int) -> Bool {
  closing = db.closings.get(market) else return false
  due = standing_rests(db, market, closing).filter(((_, rest)) => not is_paused(db, rest))
  db.orders.all().under(market + 1).to_list()
    == due.map((((_, id), rest)) => ((market + 1, id), rest))
}

fn is_paused(db: State, order: Private<Order>) -> Bool {
  unsealed(order).depot_id is some(id) and db.depots.get(id)?.is_taking_offers == false
}

// Each farmer with tons that a pause stopped gets one notice of just those, and nobody else gets
// any.
fn pauses_get_notices(before: State, after: State) -> Bool {
  market = before.open_market
  closing = after.closings.get(market) else return false
  stopped = standing_rests(after, market, closing).filter(((_, rest)) => is_paused(after, rest))
  by_farmer = stopped.group_by(((_, rest)) => copy rest.owner)
  each_gets_one = by_farmer.all((farmer, _) => {
    after.notices.count_by(it => it.trader, farmer)
      == before.notices.count_by(it => it.trader, farmer) + 1
  })

  each_gets_one and after.notices.all_changes(before.notices, (_, _, new_notice) => {
    sealed = new_notice else return true
    theirs = by_farmer.get(sealed.owner) else return false
    orders = Map.of(theirs, (((_, id), rest)) => (id, rest))
    unsealed(sealed) == Notice { market, date: closing.date, reason: :depot_paused, orders }
  })
}
