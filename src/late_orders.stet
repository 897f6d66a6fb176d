// How an order, a change or a withdrawal is refused if its market isn't the open one.
import calls
import ../share/market_day { is_expired, market_date }
import ./access { Member }
import ./state { State }

pub fn check_is_open(db: State, market: Int) {
  if market > db.open_market { fail calls.invalid("That market hasn't opened yet.") }
  if market < db.open_market { fail calls.invalid(has_closed(market)) }
}

// If the close carried the order, its trader has to be told that they're still held to it.
pub fn check_wasnt_carried(member: Member, db: State, market: Int, id: Str, now: Moment) {
  if member.fate_of(db, market, id) == :carried {
    fail calls.invalid("{has_closed(market)} {what_stands(member, db, id, now)}")
  }
}

fn has_closed(market: Int) -> Text {
  "Market {market} has closed, so its orders can't be added to or changed."
}

// More closes may have come since the order was carried, and its trader may have changed it.
fn what_stands(member: Member, db: State, id: Str, now: Moment) -> Text {
  market = db.open_market
  rest = member.find_order(db, market, id) else return "None of this order still stands."
  tons = "{rest.tons.with_commas()} t"
  if is_expired(rest.last_day, market_date(now)) {
    return "This order has expired, with {tons} left in market {market}."
  }

  "Of this order, {tons} still {if rest.tons == 1 { "stands" } else { "stand" }} in market {market}."
}
