// What's left of a trader's orders after a close, which they may enter again.
import ../../share/amounts { Tons }
import ../../src/orders { OpenOrders, Terms }
import ../../src/trades { Outcome }

// The part of an order that lapsed, if there is one. It has no last day.
pub fn remainder(outcome: Outcome) -> Terms? {
  if outcome.fate is :carried { return none }
  tons = try Tons.of(outcome.terms.tons - outcome.filled)
  Terms { ..outcome.terms, tons, last_day: none }
}

// Returns the ids of the outcomes whose remainder the trader can enter again, and hasn't yet.
pub fn still_to_enter(outcomes: [Outcome], open: OpenOrders) -> List<Text> {
  var left = outcomes
    .filter(it => it.side == open.side)
    .filter_map(it => remainder(it).map(rest => (copy it.id, rest)))

  // Each open order stands for one leftover, unless it was carried, and those that were entered
  // unchanged choose first.
  var repriced = List<Terms>()
  for order in open.orders {
    if outcomes.any(it => it.id == order.id) { continue }
    terms = Terms { ..order.terms, last_day: none }
    if left.find_where(((_, rest)) => rest == terms) is some(at) {
      _ = left.remove(at)
    } else {
      repriced.push(terms)
    }
  }

  // This ignores the limit, so that someone who tries a new one isn't asked to sell the same wheat
  // twice.
  for terms in repriced {
    found = left.find_where(((_, rest)) => Terms { ..rest, limit: terms.limit } == terms)
    if found is some(at) { _ = left.remove(at) }
  }

  left.map(((id, _)) => id)
}
