// What's left of a trader's orders after a close, which they may enter again.
import ../../src/orders { OpenOrders, OwnOrder, Terms }
import ../../src/trades { Outcome }

// The part of an order that lapsed. `terms` has no last day.
pub data Leftover { order_id: Text, terms: Terms }

fn leftover_of(outcome: Outcome) -> Leftover? {
  if not outcome.fate.has_lapsed() { return none }
  tons = outcome.terms.tons - outcome.filled
  Leftover { order_id: outcome.id, terms: Terms { ..outcome.terms, tons, last_day: none } }
}

// The leftovers that the trader can enter again, and hasn't yet.
pub fn still_to_enter(outcomes: [Outcome], open: OpenOrders) -> List<Leftover> {
  lapsed = outcomes.filter(it => it.side == open.side).filter_map(leftover_of)
  unpressed = lapsed.filter(rest => not was_entered_by_button(rest, open.orders))
  without_look_alikes(unpressed, open.orders.filter(it => is_from_blank_form(it, outcomes)))
}

// This is exact, since the server records which button placed an order.
fn was_entered_by_button(rest: Leftover, open_orders: [OwnOrder]) -> Bool {
  open_orders.any(order => order.stands_for == rest.order_id)
}

// An order that has an outcome was carried here.
fn is_from_blank_form(order: OwnOrder, outcomes: [Outcome]) -> Bool {
  order.stands_for is none and not outcomes.any(it => it.id == order.id)
}

// This is a guess. Each order from a blank form is taken for one leftover that it looks like, and
// those with the same limit choose first.
fn without_look_alikes(take left: List<Leftover>, from_blank_forms: [OwnOrder]) -> List<Leftover> {
  var repriced = List<Terms>()
  for order in from_blank_forms {
    terms = Terms { ..order.terms, last_day: none }
    if left.find_where(rest => rest.terms == terms) is some(at) {
      _ = left.remove(at)
    } else {
      repriced.push(terms)
    }
  }

  // This ignores the limit, so that someone who tries a new one isn't asked to sell the same wheat
  // twice.
  for terms in repriced {
    found = left.find_where(rest => Terms { ..rest.terms, limit: terms.limit } == terms)
    if found is some(at) { _ = left.remove(at) }
  }

  left
}
