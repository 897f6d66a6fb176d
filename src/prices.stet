// The price history, which is the same for every member.
import calls
import fields
import time
import server/backend { User }
import ../share/amounts { Dollars }
import ../share/period { Period }
import ./access
import ./depots { depot_name }
import ./rows { Closing }
import ./state { State }

// `price` is at the terminal, and is none if nothing traded. `change` is from the last market that
// had a price. `at_depot` is what was left at the depot asked about, after that day's hauling and
// fee.
pub data DayPrice {
  key market: Int,
  date: time.Date,
  price: Dollars?,
  change: Dollars?,
  tons: Int,
  at_depot: Dollars? = none,
}

// `days` has the oldest first. It comes with its period and its depot's name, since a page goes on
// showing one history while it waits for another.
pub data History { period: Period, depot_name: Text?, days: List<DayPrice> }

pub data DepotPrice { name: Text, hauling: Dollars, price: Dollars }

// `depots` is empty if the market had no price.
pub data ClosedMarket {
  day: DayPrice,
  closed_at: Moment,
  fee: Dollars,
  depots: List<DepotPrice>,
  has_next: Bool,
}

pub DayPrice is fields.Fields
pub DepotPrice is fields.Fields

export query history(user: User, db: State, period: Period, depot_id: Text?) -> History {
  _ = access.member(user)
  History { period, depot_name: name_of(db, depot_id), days: days_in(db, period, depot_id) }
}

// The id comes from the page's address, so it may not be a depot's.
fn name_of(db: State, depot_id: Text?) -> Text? { Text((try db.depots.get(try depot_id)).name) }

fn days_in(db: State, period: Period, depot_id: Text?) -> List<DayPrice> {
  newest = db.closings.get(db.open_market - 1) else return []
  var days = List<DayPrice>()
  for row in db.closings.all().reversed() {
    closing = row.value()
    if period.days is some(limit) and time.days_between(closing.date, newest.date) >= limit {
      break
    }

    days.push(DayPrice {
      ..day_price(db, row.key(), closing),
      at_depot: price_at(closing, depot_id),
    })
  }

  days.reversed()
}

// The last market in which anything traded.
export query latest(user: User, db: State) -> DayPrice? {
  _ = access.member(user)
  (market, closing) = try last_priced_before(db, db.open_market)
  day_price(db, market, closing)
}

export query closed_market(user: User, db: State, market: Int) -> ClosedMarket {
  _ = access.member(user)
  closing = closing_of(db, market)
  ClosedMarket {
    day: day_price(db, market, closing),
    closed_at: closing.closed_at,
    fee: closing.fee,
    depots: depot_prices(db, closing),
    has_next: db.closings.has(market + 1),
  }
}

pub fn closing_of(db: State, market: Int) -> Closing {
  db.closings.get(market) else fail calls.not_found("That market hasn't closed.")
}

fn depot_prices(db: State, closing: Closing) -> List<DepotPrice> {
  price = closing.price else return []
  closing.hauling.by_depot.map((id, hauling) => DepotPrice {
    name: depot_name(db, id),
    hauling,
    price: closing.charges_on(:offer, id).own_price(price),
  })
}

fn day_price(db: State, market: Int, closing: Closing) -> DayPrice {
  Closing { date, price, tons, .. } = closing
  DayPrice { market, date, price, tons, change: change_in(db, market, closing) }
}

fn change_in(db: State, market: Int, closing: Closing) -> Dollars? {
  price = try closing.price
  (_, previous) = try last_priced_before(db, market)
  price - (try previous.price)
}

fn last_priced_before(db: State, market: Int) -> (Int, Closing)? {
  for row in db.closings.all().before(market).reversed() {
    if row.value().price is not none { return (row.key(), row.value()) }
  }

  none
}

// This is none for a depot that was added after the close.
fn price_at(closing: Closing, depot_id: Text?) -> Dollars? {
  price = try closing.price
  if not closing.hauling.by_depot.has(try depot_id) { return none }
  closing.charges_on(:offer, depot_id).own_price(price)
}
