// What each of the rules in `State.rules` tests. `before` and `after` are the two ends of a change.
part of state

fn is_a_manager(accounts: members.Members, id: Str) -> Bool {
  accounts.get(id) is some(member) and member.role == Role.manager.rank() and not member.disabled
}

// A close can only write in the market that it opens.
fn only_open_orders_change(before: State, after: State) -> Bool {
  after.orders.all_changes(before.orders, (key, _, _) => {
    key.0 >= before.open_market and key.0 == after.open_market
  })
}

// A manager can withdraw an order, as they do when its trader leaves, but can't write one.
fn only_own_orders_change(before: State, after: State, user_id: Str, is_manager: Bool) -> Bool {
  after.orders.all_changes(before.orders, (_, old_order, new_order) => {
    was_theirs = old_order is none or old_order?.owner == user_id
    match new_order {
      some(order) => was_theirs and order.owner == user_id
      none => was_theirs or is_manager
    }
  })
}

fn taken_orders_get_notices(before: State, after: State, user_id: Str) -> Bool {
  after.orders.all_changes(before.orders, (key, old_order, new_order) => {
    (some(order), none) = (old_order, new_order) else return true
    order.owner == user_id or has_new_notice(before, after, key, order)
  })
}

fn has_new_notice(before: State, after: State, key: OrderKey, order: Private<Order>) -> Bool {
  claim result == any id: Text {
    before.notices.row(id) is none
      and after.notices.row(id) is some(notice)
      and tells_of(notice, key, order)
  }

  theirs = after.notices.all_with_key(it => it.trader, order.owner).to_list()
  theirs.any(((id, notice)) => not before.notices.has(id) and tells_of(notice, key, order))
}

fn tells_of(notice: Private<Notice>, key: OrderKey, order: Private<Order>) -> Bool {
  Notice { market, orders, .. } = unsealed(notice)
  notice.owner == order.owner and market == key.0 and orders.get(key.1) == order
}

// An order that's in a notice has left the market, so nobody trades what they were told was gone.
fn new_notices_are_true(before: State, after: State, now: Moment) -> Bool {
  after.notices.all_changes(before.notices, (_, _, new_notice) => {
    sealed = new_notice else return true
    Notice { market, date, orders, .. } = unsealed(sealed)
    date == market_date(now) and orders.size > 0 and orders.all((id, order) => {
      order.owner == sealed.owner
        and before.orders.get((market, id)) == order
        and not after.orders.has((market, id))
    })
  })
}

fn only_owners_dismiss(before: State, after: State, user_id: Str) -> Bool {
  after.notices.all_changes(before.notices, (_, old_notice, new_notice) => {
    old_notice is none or (new_notice is none and old_notice?.owner == user_id)
  })
}

fn new_orders_suit_role(before: State, after: State, rank: Int) -> Bool {
  after.orders.all_new_values(
    before.orders,
    sealed => unsealed(sealed).side,
    side => match side {
      :offer => rank == Role.farmer.rank()
      :bid => rank == Role.mill.rank()
    },
  )
}

fn lapsed_tons_get_one_order(before: State, after: State) -> Bool {
  after.orders.all_changes(before.orders, (key, old_order, new_order) => {
    order = new_order else return true
    stands_for = unsealed(order).stands_for
    if old_order is some(was) { return unsealed(was).stands_for == stands_for }
    stands_for is none or not has_twin(after, key, order)
  })
}

// Its trader has another order in that market, which stands for the same tons.
fn has_twin(db: State, key: OrderKey, order: Private<Order>) -> Bool {
  claim result == any id: Text {
    id != key.1
      and db.orders.row((key.0, id)) is some(other)
      and other.owner == order.owner
      and unsealed(other).stands_for == unsealed(order).stands_for
  }

  theirs = db.orders.all_with_key(it => it.trader, (order.owner, key.0)).to_list()
  theirs.any(
    (((_, id), other)) => id != key.1 and unsealed(other).stands_for == unsealed(order).stands_for
  )
}

fn closes_on_a_new_day(before: State, after: State, now: Moment) -> Bool {
  market = before.open_market
  today = market_date(now)
  if before.closings.get(market - 1) is some(previous) and previous.date >= today { return false }
  after.open_market == market + 1 and after.closings.get(market)?.date == today
}

fn only_a_close_adds_results(before: State, after: State) -> Bool {
  market = before.open_market
  is_closing = after.open_market != market
  after.closings.all_changes(
    before.closings,
    (key, old_closing, _) => is_closing and key == market and old_closing is none,
  )
    and after.trades.all_changes(
      before.trades,
      (key, old_trade, _) => is_closing and key.0 == market and old_trade is none,
    )
}

fn tons_balance(db: State, market: Int) -> Bool {
  closing = db.closings.get(market) else return false
  trades = db.trades.all().under(market).values().map(sealed => copy unsealed(sealed))
  Side.all.all(side => trades.filter(it => it.side == side).sum(it => it.tons) == closing.tons)
}

fn trades_honor_orders(db: State, market: Int) -> Bool {
  closing = db.closings.get(market) else return false
  db.trades.all().under(market).to_list().all(((key, trade)) => {
    db.orders.get(key) is some(order)
      and order.owner == trade.owner
      and honors(unsealed(trade), unsealed(order), closing)
  })
}

fn honors(trade: Trade, order: Order, closing: Closing) -> Bool {
  price = closing.price else return false
  if is_expired(order.last_day, closing.date) { return false }
  if trade.side != order.side or trade.depot_id != order.depot_id or trade.tons > order.tons {
    return false
  }

  match order.side {
    :offer => price - closing.hauling.cost_from(order.depot_id) - closing.fee >= order.limit
    :bid => price <= order.limit
  }
}

// An order as a close left it. `terminal_limit` includes its hauling and its fee.
data Filled { side: Side, asked: Int, tons: Int, terminal_limit: Dollars }

// This starts from the orders, and not from the trades, so it notices one that a close left out.
fn filled_orders(db: State, market: Int, closing: Closing) -> List<Filled> {
  orders = db.orders.all().under(market).to_list()
  orders
    .filter(row => not is_expired(unsealed(row.1).last_day, closing.date))
    .map(((key, sealed)) => {
      order = unsealed(sealed)
      Filled {
        side: order.side,
        asked: order.tons,
        tons: db.trades.get(key).map(trade => Int(unsealed(trade).tons)) else 0,
        terminal_limit: match order.side {
          :offer => order.limit + closing.hauling.cost_from(order.depot_id) + closing.fee
          :bid => order.limit
        },
      }
    })
}

// No farmer is left with wheat that a mill still wants, at a price that suits them both. With the
// other rules of a close, that means that no price would have traded more.
fn nothing_left_crosses(db: State, market: Int) -> Bool {
  closing = db.closings.get(market) else return false
  left = filled_orders(db, market, closing).filter(it => it.tons < it.asked)
  lowest_offer =
    left.filter(it => it.side is :offer).map(it => it.terminal_limit).min() else return true
  left.all(it => it.side is :offer or it.terminal_limit < lowest_offer)
}

fn orders_get_their_shares(db: State, market: Int) -> Bool {
  closing = db.closings.get(market) else return false
  price = closing.price else return true
  orders = filled_orders(db, market, closing)
  Side.all.all(side => is_shared_fairly(orders.filter(it => it.side == side), price))
}

fn is_shared_fairly(one_side: [Filled], price: Dollars) -> Bool {
  ahead = one_side.filter(it => if it.side is :offer {
    it.terminal_limit < price
  } else {
    it.terminal_limit > price
  })

  tied = one_side.filter(it => it.terminal_limit == price)
  (to_share, whole) = (tied.sum(it => it.tons), tied.sum(it => it.asked))
  ahead.all(it => it.tons == it.asked)
    and tied.all(it => (it.tons * whole - to_share * it.asked).abs() < whole)
}

// The unfilled tons of each order whose last day is after the close's date, under that order's key.
fn standing_rests(db: State, market: Int, closing: Closing) -> List<OrderRow> {
  db.orders.all().under(market).to_list().filter_map(((key, sealed)) => {
    var rest = copy unsealed(sealed)
    if (try rest.last_day) <= closing.date { return none }
    if db.trades.get(key) is some(trade) {
      rest.tons = try Tons.of(rest.tons - unsealed(trade).tons)
      rest.traded_before += unsealed(trade).tons
    }

    (key, Private(sealed.owner, rest))
  })
}

fn next_market_has_the_rests(db: State, market: Int) -> Bool {
  closing = db.closings.get(market) else return false
  due = standing_rests(db, market, closing).filter(((_, rest)) => not is_paused(db, rest))
  db.orders.all().under(market + 1).to_list()
    == due.map((((_, id), rest)) => ((market + 1, id), rest))
}

fn is_paused(db: State, order: Private<Order>) -> Bool {
  unsealed(order).depot_id is some(id) and db.depots.get(id)?.is_taking_offers == false
}

// Each farmer with tons that a pause stopped gets one notice of just those, and nobody else gets
// any.
fn pauses_get_notices(before: State, after: State) -> Bool {
  market = before.open_market
  closing = after.closings.get(market) else return false
  stopped = standing_rests(after, market, closing).filter(((_, rest)) => is_paused(after, rest))
  by_farmer = stopped.group_by(((_, rest)) => copy rest.owner)
  each_gets_one = by_farmer.all((farmer, _) => {
    after.notices.count_by(it => it.trader, farmer)
      == before.notices.count_by(it => it.trader, farmer) + 1
  })

  each_gets_one and after.notices.all_changes(before.notices, (_, _, new_notice) => {
    sealed = new_notice else return true
    theirs = by_farmer.get(sealed.owner) else return false
    orders = Map.of(theirs, (((_, id), rest)) => (id, rest))
    unsealed(sealed) == Notice { market, date: closing.date, reason: :depot_paused, orders }
  })
}
