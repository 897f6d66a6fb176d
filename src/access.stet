// Who may see and do what. Queries and mutations ask here, and don't test the user themselves.
import calls
import server/backend { Staff, Tx, User }
import server/private_rows { Private }
import ../share/amounts { Side }
import ../share/fate { Fate }
import ./ledger
import ./roles { Role }
import ./rows { Notice, Order, Trade, unsealed }
import ./state { State }

// A caller whom a manager has let in. Only this module can make one, so nothing that needs one can
// skip the check, or ask as someone else.
pub check Member { pub readonly id: Text, role: Role }

pub fn member(user: User) -> Member {
  claim if succeeds { result.id == user.id and result.role.rank() == user.role }
  claim if user.role == Role.waiting.rank() { fails }

  role = roles.with_rank(user.role)
  if role is :waiting {
    fail calls.forbidden("The manager hasn't let you in yet.").with_code("waiting")
  }

  Member { id: user.id, role }
}

pub fn Member.side(self) -> Side? { @role.side() }

// Returns the side of the market that the user may trade on.
pub fn trading_side(user: User, tx: Tx) -> Side {
  // A change of role withdraws their orders, so one that was on its way mustn't land afterward.
  if tx.members.get(user.id)?.role != user.role {
    fail calls.forbidden("Your role has just changed.")
  }

  member(user).side() else fail calls.forbidden("A manager can't trade.")
}

// Returns none if the row is someone else's. That goes for a manager too.
pub fn Member.own<T>(self, sealed: Private<T>) -> read T? {
  from sealed
  claim (result is not none) == (sealed.owner == @id)

  sealed.read(private_rows.read_as(@id))
}

// Someone else's order gets the same answer as one that isn't there.
pub fn Member.find_order(self, db: State, market: Int, id: Str) -> Order? {
  if db.orders.get((market, id)) is some(sealed) and @own(sealed) is some(order) { return order }
  none
}

pub fn Member.own_order(self, db: State, market: Int, id: Str) -> Order {
  @find_order(db, market, id) else fail calls.not_found("That order has been withdrawn.")
}

// The same goes for a notice.
pub fn Member.own_notice(self, db: State, id: Str) -> Notice {
  claim succeeds == (db.notices.row(id)?.owner == @id)
  claim if succeeds {
    db.notices.row(id) is some(sealed) and identical(unsealed(sealed), result)
  }

  if db.notices.get(id) is some(sealed) and @own(sealed) is some(notice) { return notice }
  fail calls.not_found("That notice has already been dismissed.")
}

// Returns the member's orders in one market, with their ids, oldest first.
pub fn Member.own_orders(self, db: State, market: Int) -> List<(Text, Order)> {
  claim succeeds and result.all_distinct(it => it.0)
  claim succeeds and every (id, order) in result {
    db.orders.row((market, id)) is some(sealed)
      and sealed.owner == @id
      and unsealed(sealed) == order
  }

  claim succeeds and every id: Text {
    if db.orders.row((market, id))?.owner == @id { result.any(it => it.0 == id) }
  }

  keys = db.orders.all_with_key(it => it.trader, (@id, market)).keys()
  orders = keys.map(((_, id)) => (id, @own_order(db, market, id)))
  prove every key in keys { key.0 == market }
  prove keys.all_distinct(key => key) and orders.all_distinct(it => it.0)
  orders.sorted_by(((_, order)) => order.entered_at)
}

// The last market before `market` in which the member has an order.
pub fn Member.last_market_before(self, db: State, market: Int) -> Int? {
  earlier = db.orders.all_by(it => it.trader).under(@id).before((@id, market))
  earlier.reversed().limit(1).keys().first().map(key => key.0)
}

// How much of one of the member's own orders was filled.
pub fn Member.tons_filled(self, db: State, market: Int, order_id: Str) -> Int {
  sealed = db.trades.get((market, order_id)) else return 0
  @own(sealed)?.tons else 0
}

// How that market's close left an order, if it's the member's own.
pub fn Member.fate_of(self, db: State, market: Int, order_id: Str) -> Fate? {
  closing = try db.closings.get(market)
  closing.fate_of(try @find_order(db, market, order_id), @tons_filled(db, market, order_id))
}

// Gives each market once, oldest first.
pub fn Member.markets_traded_in(self, db: State) -> List<Int> {
  var markets = List<Int>()
  for (market, _) in db.trades.all_with_key(it => it.trader, @id).keys() {
    if markets.last() != market { markets.push(market) }
  }

  markets
}

pub data OwnedTrade { id: Text, owner: Text, trade: Trade }

// A manager sees every trade, since they have to settle them. Only a manager has a `Staff`.
pub fn all_trades(_: Staff, db: State, market: Int) -> List<OwnedTrade> {
  claim result == ledger.trades_in(db, market)
    .map(row => OwnedTrade { id: row.0.1, owner: row.1.owner, trade: unsealed(row.1) })

  trades = db.trades.all().under(market).to_list()
  proof same_members_sorted(trades, ledger.trades_in(db, market), (a, b) => a.0 < b.0)
  trades.map((((_, id), sealed)) => OwnedTrade { id, owner: sealed.owner, trade: unsealed(sealed) })
}
