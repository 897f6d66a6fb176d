// What became of a trader's own orders, once their market had closed.
import fields
import time
import server/backend { User }
import ../share/amounts { Dollars, Side }
import ../share/fate { Fate }
import ./access { Member }
import ./depots { depot_name }
import ./ledger
import ./orders { Terms }
import ./prices { closing_of }
import ./rows { Closing, Order, OrderKey, unsealed }
import ./state { State }

// `hauling` and `fee` are per ton. `own_price` is what a ton came to for this trader, which for a
// farmer is after both. `amount` is what they get or pay for the `filled` tons.
pub data Outcome {
  key id: Text,
  market: Int,
  date: time.Date,
  side: Side,
  terms: Terms,
  depot: Text?,
  filled: Int,
  fate: Fate,
  price: Dollars?,
  hauling: Dollars,
  fee: Dollars,
  own_price: Dollars?,
  amount: Dollars,
}

pub Outcome is fields.Fields

export query in_market(user: User, db: State, market: Int) -> List<Outcome> {
  outcomes(access.member(user), db, market)
}

// Those of the last closed market that the user had an order in.
export query latest(user: User, db: State) -> List<Outcome> {
  member = access.member(user)
  market = member.last_market_before(db, db.open_market) else return []
  outcomes(member, db, market)
}

// `years` are those in which the user has traded.
pub data TradeBook { year: Int?, years: List<Int>, trades: List<Outcome> }

// Gives the trades of the latest year that has any, unless another such year is asked for.
export query in_year(user: User, db: State, asked: Int?) -> TradeBook {
  member = access.member(user)
  markets = member.markets_traded_in(db).group_by(market => Int(closing_of(db, market).date.year))
  years = markets.keys()
  year = years.first_where(it => it == asked)
    else years.last()
    else return TradeBook { year: none, years, trades: [] }
  all_outcomes = markets[year].flat_map(market => outcomes(member, db, market))
  TradeBook { year, years, trades: all_outcomes.filter(it => it.filled > 0) }
}

pub fn outcomes(member: Member, db: State, market: Int) -> List<Outcome> {
  // A trader is told of each of their own orders once, and of nobody else's.
  claim if succeeds { result.all_distinct(it => it.id) }
  claim if succeeds {
    every id: Text {
      result.any(it => it.id == id) == (db.orders.row((market, id))?.owner == member.id)
    }
  }

  // Each has the tons that it traded, their fee, what's due for them, and whether the rest were
  // carried.
  claim if ledger.can_be_settled(db, market) {
    succeeds and every outcome in result { shows_what_is_due(outcome, db, market) }
  }

  closing = closing_of(db, market)
  member.own_orders(db, market)
    .map(((id, order)) => outcome_of(member, db, (market, id), order, closing))
}

fn outcome_of(member: Member, db: State, key: OrderKey, order: Order, closing: Closing) -> Outcome {
  claim result.id == key.1
  claim if ledger.can_be_settled(db, key.0)
      and identical(db.closings.row(key.0), some(closing))
      and db.orders.row(key) is some(sealed)
      and sealed.owner == member.id
      and unsealed(sealed) == order {
    shows_what_is_due(result, db, key.0)
  }

  (market, id) = key
  filled = member.tons_filled(db, market, id)
  charges = closing.charges_on(order.side, order.depot_id)
  own_price = closing.price.map(price => charges.own_price(price))
  Outcome {
    id,
    market,
    date: closing.date,
    side: order.side,
    terms: Terms(order),
    depot: order.depot_id.map(depot_id => depot_name(db, depot_id)),
    filled,
    fate: closing.fate_of(order, filled),
    price: closing.price,
    hauling: charges.hauling,
    fee: charges.fee,
    own_price,
    amount: (own_price else 0) * filled,
  }
}

spec fn shows_what_is_due(outcome: Outcome, db: State, market: Int) -> Bool {
  outcome.filled == ledger.tons_traded(db, (market, outcome.id))
    and outcome.amount.units == ledger.order_amount(db, (market, outcome.id))
    and db.closings.row(market) is some(closing)
    and outcome.fee.units * outcome.filled == ledger.order_fee(db, (market, outcome.id))
    and (outcome.fate is :carried) == ledger.is_carried(db, (market, outcome.id), closing)
}
