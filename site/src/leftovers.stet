// What's left of a trader's orders after a close, which they may enter again.
import ../../share/amounts { Tons }
import ../../src/orders { OpenOrders, Terms }
import ../../src/trades { Outcome }

// The part of an order that lapsed. `terms` has no last day.
pub data Leftover { order_id: Text, terms: Terms }

pub fn remainder(outcome: Outcome) -> Leftover? {
  if outcome.fate is :carried { return none }
  tons = try Tons.of(outcome.terms.tons - outcome.filled)
  Leftover { order_id: outcome.id, terms: Terms { ..outcome.terms, tons, last_day: none } }
}

// Returns the ids of the outcomes whose remainder the trader can enter again, and hasn't yet.
pub fn still_to_enter(outcomes: [Outcome], open: OpenOrders) -> List<Text> {
  var left = outcomes
    .filter(it => it.side == open.side and open.orders.all(order => order.stands_for != it.id))
    .filter_map(remainder)

  // An order from a blank form stands for one leftover that it looks like, unless it was carried,
  // and those with the same limit choose first.
  var repriced = List<Terms>()
  for order in open.orders {
    if order.stands_for is not none or outcomes.any(it => it.id == order.id) { continue }
    terms = Terms { ..order.terms, last_day: none }
    if left.find_where(rest => rest.terms == terms) is some(at) {
      _ = left.remove(at)
    } else {
      repriced.push(terms)
    }
  }

  // This ignores the limit, so that someone who tries a new one isn't asked to sell the same wheat
  // twice.
  for terms in repriced {
    found = left.find_where(rest => Terms { ..rest.terms, limit: terms.limit } == terms)
    if found is some(at) { _ = left.remove(at) }
  }

  left.map(rest => rest.order_id)
}
