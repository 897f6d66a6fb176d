// What's left of a trader's orders after a close, which they may enter again.
import ../../share/amounts { Tons }
import ../../src/orders { OpenOrders, Terms }
import ../../src/trades { Outcome }

// The part of an order that didn't trade, if there is one.
pub fn remainder(outcome: Outcome) -> Terms? {
  Terms { ..outcome.terms, tons: try Tons.of(outcome.terms.tons - outcome.filled) }
}

// Returns the ids of the outcomes whose remainder the trader can enter again, and hasn't yet.
pub fn still_to_enter(outcomes: [Outcome], open: OpenOrders) -> List<Text> {
  outcomes
    .filter(it => it.side == open.side and remainder(it) is not none)
    .filter(it => not is_entered_again(it, open))
    .map(it => it.id)
}

// This ignores the limit, so that someone who tries a new one isn't asked to sell the same wheat
// twice.
fn is_entered_again(outcome: Outcome, open: OpenOrders) -> Bool {
  rest = remainder(outcome) else return false
  open.orders.any(order => order.terms.depot_id == rest.depot_id and order.terms.tons == rest.tons)
}
