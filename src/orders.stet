// A trader's own orders in the open market. Nothing here depends on anyone else's, so no answer or
// refusal can give one away.
import calls { Edit, Seen }
import codec
import fields
import time
import server/backend { After, Now, Tx, User }
import server/private_rows { Private }
import ../share/amounts { Limit, Side, Tons }
import ../share/market_day { days_after, is_expired, market_date }
import ./access { Member }
import ./closing { first_closing_date }
import ./rows { Notice, Order, OrderKey, Reason, unsealed }
import ./state { State }

const max_orders_each = 20
const max_days_ahead = 30

// What a trader fills in. A bid has no depot.
pub data Terms { depot_id: Text?, tons: Tons, limit: Limit, last_day: time.Date? = none }

// `terms` has the tons that are left, and `traded` is what the order has traded so far.
// `stands_for` is the id of the order whose lapsed tons it entered again.
pub data OwnOrder {
  key id: Text,
  market: Int,
  terms: Terms,
  traded: Int = 0,
  stands_for: Text? = none,
}

// `side` is none for a manager, who can't trade.
pub data OpenOrders { market: Int, side: Side?, orders: List<OwnOrder>, usual_depot_id: Text? }

pub Terms is fields.Fields
pub OwnOrder is fields.Fields

pub fn Terms.new(order: Order) -> Terms {
  Order { depot_id, tons, limit, last_day, .. } = order
  Terms { depot_id, tons, limit, last_day }
}

fn OwnOrder.new(market: Int, id: Str, order: Order) -> OwnOrder {
  OwnOrder {
    id,
    market,
    terms: Terms(order),
    traded: order.traded_before,
    stands_for: order.stands_for,
  }
}

export query mine(user: User, db: State) -> OpenOrders {
  (member, market) = (access.member(user), db.open_market)
  own = member.own_orders(db, market)
  orders = own.map(((id, order)) => OwnOrder(market, id, order))
  OpenOrders { market, side: member.side(), orders, usual_depot_id: usual_depot_id(member, db) }
}

// The depot that a farmer last offered from, if it's still taking offers.
fn usual_depot_id(member: Member, db: State) -> Text? {
  if member.side() != :offer { return none }
  id = try last_entered(member, db)?.depot_id
  if db.depots.get(id)?.is_taking_offers == true { id } else { none }
}

// The order that the member last placed or changed, of those that they didn't withdraw.
fn last_entered(member: Member, db: State) -> Order? {
  var market = try member.last_market_before(db, db.open_market + 1)
  loop {
    (id, newest) = try member.own_orders(db, market).last()

    // If even the newest was only carried here, a newer one may have lapsed or been filled.
    if member.find_order(db, market - 1, id)?.entered_at != newest.entered_at { return newest }
    market -= 1
  }
}

// An order can be given a last day from `earliest` to `latest`.
pub data Calendar { today: time.Date, earliest: time.Date, latest: time.Date }

fn Calendar.new(db: State, now: Moment) -> Calendar {
  today = market_date(now)
  Calendar {
    today,
    earliest: first_closing_date(db, today),
    latest: days_after(today, max_days_ahead),
  }
}

// This is apart from `mine`, since a query that takes the time is run every two seconds.
export query calendar(user: User, db: State, now: Now) -> Calendar {
  _ = access.member(user)
  Calendar(db, now)
}

// `market` is the one that the trader was shown, so a late order can't slip into the next. The id
// is random because the store's own ids would let a trader count the orders between two of theirs.
export mutation place(
  _: User,
  market: Int,
  terms: Terms,
  stands_for: Text? = none,
) -> After<Placement, Text> {
  After(Placement { market, id: codec.hex(Random.bytes(16)), terms, stands_for })
}

data Placement { market: Int, id: Text, terms: Terms, stands_for: Text? }

Placement is backend.Change {
  fn save(self, user: User, edit db: State, edit tx: Tx) -> Text {
    claim if succeeds { has_order(db, (@market, result), user.id, @terms) }
    claim if succeeds {
      db.orders.row((@market, result)) is some(saved) and unsealed(saved).stands_for == @stands_for
    }

    side = access.trading_side(user, tx)
    check_is_open(db, @market)
    if db.orders.count_by(it => it.trader, (user.id, @market)) >= max_orders_each {
      fail calls.invalid(
        "You already have {max_orders_each} orders in this market. Change one of those."
      )
    }

    order = Order { ..checked_order(db, side, @terms, tx.now), stands_for: @stands_for }
    if @stands_for is some(lapsed_id) {
      check_can_enter_again(access.member(user), db, side, lapsed_id)
    }

    db.orders.insert((@market, @id), Private(user.id, order))
    @id
  }
}

export mutation change(
  user: User,
  edit db: State,
  edit tx: Tx,
  market: Int,
  id: Text,
  edited: Edit<Terms>,
) -> Terms {
  claim if succeeds { has_order(db, (market, id), user.id, result) }
  claim traded_so_far(db, (market, id)) == traded_so_far(old db, (market, id))

  side = access.trading_side(user, tx)
  saved = open_order(access.member(user), db, market, id, tx.now)
  terms = edited.over(Terms(saved))

  // Saving an order as it was mustn't cost it its place in line for an odd ton.
  if terms != Terms(saved) {
    Order { traded_before, stands_for, .. } = saved
    order = Order { ..checked_order(db, side, terms, tx.now), traded_before, stands_for }
    db.orders.put((market, id), Private(user.id, order))
  }

  terms
}

export mutation withdraw(user: User, edit db: State, now: Now, seen: Seen<OwnOrder>) {
  OwnOrder { id, market, .. } = seen.value
  order = open_order(access.member(user), db, market, id, now)
  seen.check_unchanged(OwnOrder(market, id, order))
  db.orders.remove((market, id))
}

// For a trader who can no longer look after their open orders, and so mustn't be held to them.
// They get a notice, if they had any.
pub fn withdraw_all(edit db: State, edit tx: Tx, trader_id: Str, reason: Reason) {
  // All of their open orders go, and no other order is touched.
  claim every key: OrderKey {
    was = (old db).orders.row(key)
    if key.0 == db.open_market and was?.owner == trader_id {
      db.orders.row(key) is none
    } else {
      identical(db.orders.row(key), was)
    }
  }

  // If they had any, one notice is added, and no other is touched.
  claim if any key: OrderKey { not identical(db.orders.row(key), (old db).orders.row(key)) } {
    any id: Text {
      (old db).notices.row(id) is none
        and db.notices.differs_only_at((old db).notices, id)
        and db.notices.row(id) is some(notice)
        and lists_open_orders(notice, old db, trader_id, market_date(tx.now), reason)
    }
  } else {
    identical(db.notices, (old db).notices)
  }

  market = db.open_market
  keys = db.orders.all_with_key(it => it.trader, (trader_id, market)).keys()
  prove every key in keys { key.0 == market and db.orders.row(key)?.owner == trader_id }
  prove every key: OrderKey {
    if key.0 == market and db.orders.row(key)?.owner == trader_id { keys.has(key) }
  }

  orders = Map.of(db.orders.get_all(keys), (((_, id), sealed)) => (id, sealed))
  prove every id: Text {
    was = db.orders.row((market, id))
    identical(orders.get(id), if was?.owner == trader_id { was } else { none })
  }

  for done, (_, id) in keys {
    invariant every key: OrderKey {
      identical(
        db.orders.row(key),
        if keys[..done].has(key) { none } else { (old db).orders.row(key) },
      )
    }

    db.orders.remove((market, id))
  }

  if orders.size == 0 { return }
  notice = Notice { market, date: market_date(tx.now), reason, orders }
  db.notices.insert(tx.new_id(), Private(trader_id, notice))
}

// The order that a change or a withdrawal is for.
fn open_order(member: Member, db: State, market: Int, id: Str, now: Moment) -> Order {
  if member.fate_of(db, market, id) == :carried {
    fail calls.invalid("{has_closed(market)} {what_stands(member, db, id, now)}")
  }

  check_is_open(db, market)
  member.own_order(db, market, id)
}

// More closes may have come since the order was carried, and its trader may have changed it.
fn what_stands(member: Member, db: State, id: Str, now: Moment) -> Text {
  market = db.open_market
  rest = member.find_order(db, market, id) else return "None of this order still stands."
  tons = "{rest.tons.with_commas()} t"
  if is_expired(rest.last_day, market_date(now)) {
    return "This order has expired, with {tons} left in market {market}."
  }

  "Of this order, {tons} still {if rest.tons == 1 { "stands" } else { "stand" }} in market {market}."
}

fn has_closed(market: Int) -> Text {
  "Market {market} has closed, so its orders can't be added to or changed."
}

fn check_is_open(db: State, market: Int) {
  if market > db.open_market { fail calls.invalid("That market hasn't opened yet.") }
  if market < db.open_market { fail calls.invalid(has_closed(market)) }
}

fn checked_order(db: State, side: Side, terms: Terms, now: Moment) -> Order {
  Terms { depot_id, tons, limit, last_day } = terms
  match (side, depot_id) {
    (:offer, some(id)) => check_takes_offers(db, id)
    (:offer, none) => fail calls.invalid("Only a mill can bid. An offer needs a depot.")
    (:bid, some(_)) => fail calls.forbidden("Only a farmer can offer wheat from a depot.")
    (:bid, none) => {}
  }

  if last_day is some(day) { check_last_day(day, Calendar(db, now)) }
  Order { side, depot_id, tons, limit, entered_at: now, last_day }
}

// Only what lapsed in the trader's last market can be entered again. An order that did so for an
// earlier one may have traded since.
fn check_can_enter_again(member: Member, db: State, side: Side, lapsed_id: Str) {
  has_lapsed = member.last_market_before(db, db.open_market) is some(market)
    and member.find_order(db, market, lapsed_id)?.side == side
    and member.fate_of(db, market, lapsed_id) is some(:lapsed | :expired | :depot_paused)
  if not has_lapsed { fail calls.not_found("Those tons can't be entered again.") }

  if member.own_orders(db, db.open_market).any(((_, order)) => order.stands_for == lapsed_id) {
    fail calls.invalid(
      "You've already entered these tons again. Change or withdraw that {side.name} instead."
    )
  }
}

fn check_last_day(day: time.Date, allowed: Calendar) {
  if day < allowed.earliest {
    fail calls.invalid("This market can't close by then. Choose a later day.", field: "last_day")
  }

  if day > allowed.latest {
    fail calls.invalid("Choose a day within {max_days_ahead} days of today.", field: "last_day")
  }
}

fn check_takes_offers(db: State, depot_id: Str) {
  depot = db.depots.get(depot_id) else fail calls.invalid("There's no such depot.")
  if not depot.is_taking_offers {
    fail calls.invalid("{depot.name} isn't taking offers just now. Choose another depot.")
  }
}

// The order that's saved under `key` is this trader's, and has just these terms.
spec fn has_order(db: State, key: OrderKey, trader_id: Str, terms: Terms) -> Bool {
  sealed = db.orders.row(key) else return false
  Order { depot_id, tons, limit, last_day, .. } = unsealed(sealed)
  sealed.owner == trader_id and terms == Terms { depot_id, tons, limit, last_day }
}

spec fn traded_so_far(db: State, key: OrderKey) -> Int {
  if db.orders.row(key) is some(order) { unsealed(order).traded_before } else { 0 }
}

// The notice is this trader's, and lists just the orders that they have in the open market.
spec fn lists_open_orders(
  sealed: Private<Notice>,
  db: State,
  trader_id: Str,
  date: time.Date,
  reason: Reason,
) -> Bool {
  notice = unsealed(sealed)
  sealed.owner == trader_id
    and (notice.market, notice.date, notice.reason) == (db.open_market, date, reason)
    and every id: Text {
      order = db.orders.row((db.open_market, id))
      identical(notice.orders.get(id), if order?.owner == trader_id { order } else { none })
    }
}
