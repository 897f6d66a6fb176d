// A trader's own orders in the open market. Nothing here depends on anyone else's, so no answer or
// refusal can give one away.
import calls { Edit, Seen }
import codec
import fields
import time
import server/backend { After, Now, Tx, User }
import server/private_rows { Private }
import ../share/amounts { Limit, Side, Tons }
import ./access { Member }
import ./last_days { Calendar, check_last_day }
import ./late_orders { check_is_open, check_wasnt_carried }
import ./leftovers { check_can_enter_again }
import ./rows { Order, OrderKey, unsealed }
import ./state { State }
import ./usual_depot { usual_depot_id }

const max_orders_each = 20

// What a trader fills in. A bid has no depot.
pub data Terms { depot_id: Text?, tons: Tons, limit: Limit, last_day: time.Date? = none }

// `terms` has the tons that are left, and `traded` is what the order has traded so far.
// `stands_for` is the id of the order whose lapsed tons it entered again.
pub data OwnOrder {
  key id: Text,
  market: Int,
  terms: Terms,
  traded: Int = 0,
  stands_for: Text? = none,
}

// `side` is none for a manager, who can't trade.
pub data OpenOrders { market: Int, side: Side?, orders: List<OwnOrder>, usual_depot_id: Text? }

pub Terms is fields.Fields
pub OwnOrder is fields.Fields

pub fn Terms.new(order: Order) -> Terms {
  Order { depot_id, tons, limit, last_day, .. } = order
  Terms { depot_id, tons, limit, last_day }
}

fn Terms.as_order(
  self,
  side: Side,
  entered_at: Moment,
  traded_before: Int,
  stands_for: Text?,
) -> Order {
  Terms { depot_id, tons, limit, last_day } = self
  Order { side, depot_id, tons, limit, entered_at, last_day, traded_before, stands_for }
}

fn OwnOrder.new(market: Int, id: Str, order: Order) -> OwnOrder {
  OwnOrder {
    id,
    market,
    terms: Terms(order),
    traded: order.traded_before,
    stands_for: order.stands_for,
  }
}

export query mine(user: User, db: State) -> OpenOrders {
  (member, market) = (access.member(user), db.open_market)
  own = member.own_orders(db, market)
  orders = own.map(((id, order)) => OwnOrder(market, id, order))
  OpenOrders { market, side: member.side(), orders, usual_depot_id: usual_depot_id(member, db) }
}

// This is apart from `mine`, since a query that takes the time is run every two seconds.
export query calendar(user: User, db: State, now: Now) -> Calendar {
  _ = access.member(user)
  Calendar(db, now)
}

// `market` is the one that the trader was shown, so a late order can't slip into the next. The id
// is random because the store's own ids would let a trader count the orders between two of theirs.
export mutation place(
  _: User,
  market: Int,
  terms: Terms,
  stands_for: Text? = none,
) -> After<Placement, Text> {
  After(Placement { market, id: codec.hex(Random.bytes(16)), terms, stands_for })
}

data Placement { market: Int, id: Text, terms: Terms, stands_for: Text? }

Placement is backend.Change {
  fn save(self, user: User, edit db: State, edit tx: Tx) -> Text {
    claim if succeeds { has_order(db, (@market, result), user.id, @terms) }
    claim if succeeds {
      db.orders.row((@market, result)) is some(saved) and unsealed(saved).stands_for == @stands_for
    }

    side = access.trading_side(user, tx)
    check_is_open(db, @market)
    if db.orders.count_by(it => it.trader, (user.id, @market)) >= max_orders_each {
      fail calls.invalid(
        "You already have {max_orders_each} orders in this market. Change one of those."
      )
    }

    check_terms(db, side, @terms, tx.now)
    if @stands_for is some(lapsed_id) {
      check_can_enter_again(access.member(user), db, side, lapsed_id)
    }

    order = @terms.as_order(side, tx.now, traded_before: 0, stands_for: @stands_for)
    db.orders.insert((@market, @id), Private(user.id, order))
    @id
  }
}

export mutation change(
  user: User,
  edit db: State,
  edit tx: Tx,
  market: Int,
  id: Text,
  edited: Edit<Terms>,
) -> Terms {
  claim if succeeds { has_order(db, (market, id), user.id, result) }
  claim traded_so_far(db, (market, id)) == traded_so_far(old db, (market, id))

  side = access.trading_side(user, tx)
  saved = open_order(access.member(user), db, market, id, tx.now)
  terms = edited.over(Terms(saved))

  // Saving an order as it was mustn't cost it its place in line for an odd ton.
  if terms != Terms(saved) {
    check_terms(db, side, terms, tx.now)
    order = terms.as_order(side, tx.now, saved.traded_before, saved.stands_for)
    db.orders.put((market, id), Private(user.id, order))
  }

  terms
}

export mutation withdraw(user: User, edit db: State, now: Now, seen: Seen<OwnOrder>) {
  OwnOrder { id, market, .. } = seen.value
  order = open_order(access.member(user), db, market, id, now)
  seen.check_unchanged(OwnOrder(market, id, order))
  db.orders.remove((market, id))
}

// The order that a change or a withdrawal is for.
fn open_order(member: Member, db: State, market: Int, id: Str, now: Moment) -> Order {
  check_wasnt_carried(member, db, market, id, now)
  check_is_open(db, market)
  member.own_order(db, market, id)
}

fn check_terms(db: State, side: Side, terms: Terms, now: Moment) {
  match (side, terms.depot_id) {
    (:offer, some(id)) => check_takes_offers(db, id)
    (:offer, none) => fail calls.invalid("Only a mill can bid. An offer needs a depot.")
    (:bid, some(_)) => fail calls.forbidden("Only a farmer can offer wheat from a depot.")
    (:bid, none) => {}
  }

  if terms.last_day is some(day) { check_last_day(day, Calendar(db, now)) }
}

fn check_takes_offers(db: State, depot_id: Str) {
  depot = db.depots.get(depot_id) else fail calls.invalid("There's no such depot.")
  if not depot.is_taking_offers {
    fail calls.invalid("{depot.name} isn't taking offers just now. Choose another depot.")
  }
}

// The order that's saved under `key` is this trader's, and has just these terms.
spec fn has_order(db: State, key: OrderKey, trader_id: Str, terms: Terms) -> Bool {
  sealed = db.orders.row(key) else return false
  Order { depot_id, tons, limit, last_day, .. } = unsealed(sealed)
  sealed.owner == trader_id and terms == Terms { depot_id, tons, limit, last_day }
}

spec fn traded_so_far(db: State, key: OrderKey) -> Int {
  if db.orders.row(key) is some(order) { unsealed(order).traded_before } else { 0 }
}
