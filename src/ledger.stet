// The words that the claims about a saved market are written in. They're taken from NOTES.md and
// never run, so a slip in the code can't change them too.
part ledger_lemmas

import time
import server/private_rows { Private }
import ../share/amounts { Fee, Hauling, Side }
import ./auction/book { Lot }
import ./auction/crossing { has_fair_share }
import ./auction/model
import ./rows {
  Closing, HaulingCosts, Notice, Order, OrderKey, OrderRow, Trade, TradeRow, unsealed,
}
import ./state { State }

// ## A market's rows

pub spec fn all_orders_in(db: State, market: Int) -> [OrderRow] {
  db.orders.entries().filter(row => row.0.0 == market)
}

// It has no last day, or that day hasn't passed.
pub spec fn is_live(order: Private<Order>, date: time.Date) -> Bool {
  last_day = unsealed(order).last_day else return true
  date <= last_day
}

// The orders that take part in a close on this date.
pub spec fn orders_in(db: State, market: Int, date: time.Date) -> [OrderRow] {
  all_orders_in(db, market).filter(row => is_live(row.1, date))
}

pub spec fn trades_in(db: State, market: Int) -> [TradeRow] {
  db.trades.entries().filter(row => row.0.0 == market)
}

pub spec fn has_no_trades(db: State, market: Int) -> Bool {
  every key: OrderKey { key.0 != market or db.trades.row(key) is none }
}

pub spec fn tons_traded(db: State, key: OrderKey) -> Int {
  if db.trades.row(key) is some(trade) { unsealed(trade).tons } else { 0 }
}

pub spec fn tons_on(side: Side, row: TradeRow) -> Int {
  if unsealed(row.1).side == side { unsealed(row.1).tons } else { 0 }
}

pub spec fn side_total(db: State, market: Int, side: Side) -> Int {
  trades_in(db, market).sum(row => tons_on(side, row))
}

pub spec fn hauling_from(costs: HaulingCosts, depot_id: Text?) -> Hauling {
  if depot_id is some(id) and costs.by_depot.get(id) is some(cost) { cost } else { 0 }
}

pub spec fn lot_of(row: OrderRow, costs: HaulingCosts, fee: Fee) -> Lot {
  Order { side, depot_id, tons, limit, .. } = unsealed(row.1)
  Lot { side, tons, limit, hauling: hauling_from(costs, depot_id), fee }
}

pub spec fn lots_in(
  db: State,
  market: Int,
  date: time.Date,
  costs: HaulingCosts,
  fee: Fee,
) -> [Lot] {
  orders_in(db, market, date).map(row => lot_of(row, costs, fee))
}

// ## A fair close

pub spec fn is_fair_close(db: State, market: Int, closing: Closing) -> Bool {
  is_depots_hauling(db, closing.hauling)
    and closing.fee == db.fee
    and are_the_paused_depots(db, closing.paused_depots)
    and trades_match_orders(db, market)
    and only_live_orders_trade(db, market, closing.date)
    and trades_the_most(db, market, closing)
    and tons_add_up(db, market, closing)
    and keeps_limits(db, market, closing)
    and shares_fairly(db, market, closing)
}

// These are the costs that the depots have now.
pub spec fn is_depots_hauling(db: State, costs: HaulingCosts) -> Bool {
  every id: Text { costs.by_depot.get(id) == db.depots.row(id)?.hauling }
}

pub spec fn are_the_paused_depots(db: State, ids: [Text]) -> Bool {
  every id: Text {
    ids.has(id) == (db.depots.row(id)?.is_taking_offers == false)
  }
}

// Each trade is for an order, and has that order's trader, side and depot.
pub spec fn trades_match_orders(db: State, market: Int) -> Bool {
  every key: OrderKey {
    if key.0 == market and db.trades.row(key) is some(trade) {
      db.orders.row(key) is some(order)
        and trade.owner == order.owner
        and unsealed(trade).side == unsealed(order).side
        and unsealed(trade).depot_id == unsealed(order).depot_id
    }
  }
}

// No order trades after its last day.
pub spec fn only_live_orders_trade(db: State, market: Int, date: time.Date) -> Bool {
  every key: OrderKey {
    if key.0 == market and db.trades.row(key) is not none {
      db.orders.row(key) is some(order) and is_live(order, date)
    }
  }
}

// No price would have traded more grain.
pub spec fn trades_the_most(db: State, market: Int, closing: Closing) -> Bool {
  every price: Int {
    model.volume(lots_in(db, market, closing.date, closing.hauling, closing.fee), price)
      <= closing.tons
  }
}

// Tons bought equal tons sold, and those are the tons that are posted.
pub spec fn tons_add_up(db: State, market: Int, closing: Closing) -> Bool {
  side_total(db, market, :offer) == closing.tons and side_total(db, market, :bid) == closing.tons
}

// Nobody trades more than they asked to, or at worse than their limit after hauling and the fee.
pub spec fn keeps_limits(db: State, market: Int, closing: Closing) -> Bool {
  every row in orders_in(db, market, closing.date) {
    (lot, tons) = (lot_of(row, closing.hauling, closing.fee), tons_traded(db, row.0))
    if tons > 0 {
      tons <= lot.tons and closing.price is some(price) and model.accepts(lot, price.units)
    }
  }
}

// An order that beats the price is filled in full, and one that's tied at it gets its share.
pub spec fn shares_fairly(db: State, market: Int, closing: Closing) -> Bool {
  price = closing.price?.units else return true
  every row in orders_in(db, market, closing.date) {
    (lot, tons) = (lot_of(row, closing.hauling, closing.fee), tons_traded(db, row.0))
    if model.beats(lot, price) {
      tons == lot.tons
    } else if model.is_tied(lot, price) {
      has_fair_share(
        lots_in(db, market, closing.date, closing.hauling, closing.fee),
        lot,
        price,
        tons,
      )
    }
  }
}

// ## Carrying over

// The order has unfilled tons, and its last day is after the close's date.
pub spec fn outlasts(db: State, key: OrderKey, closing: Closing) -> Bool {
  order = db.orders.row(key) else return false
  last_day = unsealed(order).last_day else return false
  last_day > closing.date and tons_traded(db, key) < unsealed(order).tons
}

pub spec fn is_at_paused_depot(db: State, key: OrderKey, closing: Closing) -> Bool {
  order = db.orders.row(key) else return false
  unsealed(order).depot_id is some(id) and closing.paused_depots.has(id)
}

pub spec fn is_carried(db: State, key: OrderKey, closing: Closing) -> Bool {
  outlasts(db, key, closing) and not is_at_paused_depot(db, key, closing)
}

pub spec fn is_stopped(db: State, key: OrderKey, closing: Closing) -> Bool {
  outlasts(db, key, closing) and is_at_paused_depot(db, key, closing)
}

// `rest` has the order's unfilled tons, its trader, its terms and its place in line, and stands for
// the same lapsed tons, if any.
pub spec fn is_rest_of(rest: Private<Order>?, db: State, key: OrderKey) -> Bool {
  (some(sealed), some(order)) = (rest, db.orders.row(key)) else return false
  (now, was) = (unsealed(sealed), unsealed(order))
  sealed.owner == order.owner
    and now.tons == was.tons - tons_traded(db, key)
    and now.traded_before == was.traded_before + tons_traded(db, key)
    and now.side == was.side
    and now.depot_id == was.depot_id
    and now.limit == was.limit
    and now.last_day == was.last_day
    and now.entered_at == was.entered_at
    and now.stands_for == was.stands_for
}

pub spec fn has_no_orders(db: State, market: Int) -> Bool {
  every key: OrderKey { key.0 != market or db.orders.row(key) is none }
}

// The next market has the rest of each order that's carried, and nothing else.
pub spec fn carries_exactly(db: State, market: Int, next: Int, closing: Closing) -> Bool {
  every id: Text {
    if is_carried(db, (market, id), closing) {
      is_rest_of(db.orders.row((next, id)), db, (market, id))
    } else {
      db.orders.row((next, id)) is none
    }
  }
}

// Nobody comes out of a close with more to trade than they brought to it, less what they traded, or
// with an order that they didn't have in it.
pub spec fn makes_no_tons(db: State, market: Int, next: Int) -> Bool {
  every id: Text {
    if db.orders.row((next, id)) is some(rest) {
      db.orders.row((market, id)) is some(order)
        and order.owner == rest.owner
        and unsealed(rest).tons + tons_traded(db, (market, id)) <= unsealed(order).tons
    }
  }
}

// The notice lists the rest of each of its owner's offers that a pause stopped, and nothing else.
pub spec fn lists_stopped(
  sealed: Private<Notice>,
  db: State,
  market: Int,
  closing: Closing,
) -> Bool {
  notice = unsealed(sealed)
  notice.market == market
    and notice.date == closing.date
    and notice.reason is :depot_paused
    and notice.orders.size > 0
    and every id: Text {
      if db.orders.row((market, id))?.owner == sealed.owner
          and is_stopped(db, (market, id), closing) {
        is_rest_of(notice.orders.get(id), db, (market, id))
      } else {
        notice.orders.get(id) is none
      }
    }
}

// The owner of the notice with this id, if it's new.
pub spec fn newly_told(before: State, after: State, id: Text) -> Text? {
  if before.notices.row(id) is none { after.notices.row(id)?.owner } else { none }
}

// Each farmer with a stopped offer gets one notice of them all, and there's no other new notice.
pub spec fn tells_of_pauses(before: State, after: State, market: Int, closing: Closing) -> Bool {
  are_true = every id: Text {
    if before.notices.row(id) is none and after.notices.row(id) is some(notice) {
      lists_stopped(notice, after, market, closing)
    }
  }

  miss_nobody = every key: OrderKey {
    if key.0 == market and is_stopped(after, key, closing) {
      any id: Text {
        newly_told(before, after, id) == after.orders.row(key)?.owner
      }
    }
  }

  are_one_each = every a: Text {
    every b: Text {
      a == b
        or newly_told(before, after, a) is none
        or newly_told(before, after, a) != newly_told(before, after, b)
    }
  }

  are_true and miss_nobody and are_one_each
}

// ## Money, in cents

pub spec fn price_of(closing: Closing) -> Int { closing.price?.units else 0 }

// What it costs to haul all of a trade's tons. A mill takes delivery at the terminal.
pub spec fn hauling_due(trade: Trade, closing: Closing) -> Int {
  match trade.side {
    :offer => hauling_from(closing.hauling, trade.depot_id).units * trade.tons
    :bid => 0
  }
}

// The fee on all of a trade's tons. A mill pays none.
pub spec fn fee_due(trade: Trade, closing: Closing) -> Int {
  match trade.side {
    :offer => closing.fee.units * trade.tons
    :bid => 0
  }
}

// What a farmer gets for a trade after hauling and the fee, or what a mill pays for one.
pub spec fn amount_due(trade: Trade, closing: Closing) -> Int {
  price_of(closing) * trade.tons - hauling_due(trade, closing) - fee_due(trade, closing)
}

// The same for an order, which may not have traded.
pub spec fn order_amount(db: State, key: OrderKey) -> Int {
  closing = db.closings.row(key.0) else return 0
  if db.trades.row(key) is some(trade) { amount_due(unsealed(trade), closing) } else { 0 }
}

pub spec fn order_fee(db: State, key: OrderKey) -> Int {
  closing = db.closings.row(key.0) else return 0
  if db.trades.row(key) is some(trade) { fee_due(unsealed(trade), closing) } else { 0 }
}

// Whatever is taken off it, a farmer's cheque is at least their limit for each ton that they sold.
// And a mill's bill is at most its limit for each ton that it bought.
pub proof fn nobody_is_short(db: State, key: OrderKey, closing: Closing) {
  require is_fair_close(db, key.0, closing)
  claim if db.trades.row(key) is some(sealed) and db.orders.row(key) is some(order) {
    trade = unsealed(sealed)
    at_limit = unsealed(order).limit.units * trade.tons
    match trade.side {
      :offer => amount_due(trade, closing) >= at_limit
      :bid => amount_due(trade, closing) <= at_limit
    }
  }

  (some(traded), some(placed)) = (db.trades.row(key), db.orders.row(key)) else return
  prove orders_in(db, key.0, closing.date).any(row => row.0 == key and identical(row.1, placed))
  lot = lot_of((key, placed), closing.hauling, closing.fee)
  prove model.accepts(lot, price_of(closing))
  costs = if lot.side is :offer { lot.hauling.units + lot.fee.units } else { 0 }
  prove amount_due(unsealed(traded), closing) == (price_of(closing) - costs) * unsealed(traded).tons
}

// The parts of a fair close that the sums of money rest on. A closed market's rows never change, so
// these stay true.
pub spec fn can_be_settled(db: State, market: Int) -> Bool {
  closing = db.closings.row(market) else return false
  trades_match_orders(db, market) and tons_add_up(db, market, closing)
}
