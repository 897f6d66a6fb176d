// Facts about sums, which carry the auction's totals over to the saved rows.
part of ledger

spec fn filled_on(db: State, side: Side, row: OrderRow) -> Int {
  if unsealed(row.1).side == side { tons_traded(db, row.0) } else { 0 }
}

// If each order's fill is saved as its trade, then a side's trades add up to its fills.
pub proof fn trades_add_up(
  db: State,
  market: Int,
  date: time.Date,
  orders: [OrderRow],
  lots: [Lot],
  fills: [Int],
  side: Side,
) {
  require trades_match_orders(db, market) and only_live_orders_trade(db, market, date)
  require is_permutation(orders, orders_in(db, market, date))
  require lots.size == orders.size and fills.size == orders.size
  require every i, (key, order) in orders {
    lots[i].side == unsealed(order).side and fills[i] == tons_traded(db, key)
  }

  claim side_total(db, market, side) == model.filled(lots, fills, side)

  prove orders.sum(row => filled_on(db, side, row)) == model.filled(lots, fills, side)

  total_by_order(db, market, date, side)
}

// In a grid with a row for each order and a column for each trade, put each trade's tons where it
// meets its own order. The rows and the columns then come to the same total.
proof fn total_by_order(db: State, market: Int, date: time.Date, side: Side) {
  require trades_match_orders(db, market) and only_live_orders_trade(db, market, date)
  claim side_total(db, market, side)
    == orders_in(db, market, date).sum(row => filled_on(db, side, row))

  (orders, trades) = (orders_in(db, market, date), trades_in(db, market))
  prove orders.all_distinct(row => row.0) and trades.all_distinct(row => row.0)
  prove every order in orders {
    filled_on(db, side, order) == trades.sum(trade => cell(side, order, trade))
  } by {
    sum_at_key(trades, order.0, filled_on(db, side, order), trade => cell(side, order, trade))
  }

  prove every trade in trades { orders.any(order => order.0 == trade.0) }
  prove every trade in trades {
    tons_on(side, trade) == orders.sum(order => cell(side, order, trade))
  } by {
    sum_at_key(orders, trade.0, tons_on(side, trade), order => cell(side, order, trade))
  }

  sum_by_rows_or_columns(
    orders,
    trades,
    (order, trade) => cell(side, order, trade),
    order => filled_on(db, side, order),
    trade => tons_on(side, trade),
  )
}

spec fn cell(side: Side, order: OrderRow, trade: TradeRow) -> Int {
  if trade.0 == order.0 { tons_on(side, trade) } else { 0 }
}

// A sum that's 0 at every key but one has at most one term.
proof fn sum_at_key<T: Exact>(
  listed: [(OrderKey, T)],
  key: OrderKey,
  amount: Int,
  f: fn((OrderKey, T)) -> Int,
) {
  require listed.all_distinct(row => row.0)
  require every row in listed {
    f(row) == if row.0 == key { amount } else { 0 }
  }

  claim listed.sum(f) == if listed.any(row => row.0 == key) { amount } else { 0 }

  if listed.size > 0 { sum_at_key(listed[..listed.size - 1], key, amount, f) }
}

// A market's list of orders doesn't depend on the rows of other markets.
pub proof fn same_rows_same_list(a: State, b: State, market: Int) {
  require every key: OrderKey {
    key.0 != market or identical(a.orders.row(key), b.orders.row(key))
  }

  claim identical(all_orders_in(a, market), all_orders_in(b, market))

  same_members_sorted(all_orders_in(a, market), all_orders_in(b, market), (x, y) => x.0 < y.0)
}
