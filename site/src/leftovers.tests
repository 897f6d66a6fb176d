import time
import ../../share/amounts { Dollars }
import ../../src/orders { OwnOrder }

// There are only a few kinds of offer, so that look-alikes are common.
type OneOrTwo = Int where 1 <= it <= 2

data Drawn { depot: OneOrTwo, tons: OneOrTwo, cents: OneOrTwo }

fn Drawn.terms(self) -> Terms {
  Terms { depot_id: "{@depot}", tons: @tons, limit: Dollars.units(@cents) }
}

// An offer that sold `filled` tons, and has `rest` left.
fn outcome_with(id: Int, rest: Drawn, filled: Int) -> Outcome {
  Outcome {
    id: "{id}",
    market: 1,
    date: time.date(Moment.epoch()),
    side: :offer,
    terms: Terms { ..rest.terms(), tons: rest.tons + filled },
    depot: none,
    filled,
    fate: :lapsed,
    price: none,
    hauling: 0,
    fee: 0,
    own_price: none,
    amount: 0,
  }
}

test "each open order stands for one leftover, and for its very own if it has one" (
  left: List<Drawn>,
  entered: List<Drawn>,
) {
  outcomes = List.filled_by(left.size, i => outcome_with(i, left[i], i % 2))
  own = entered.map(it => OwnOrder { id: "", market: 2, terms: it.terms() })
  open = OpenOrders { market: 2, side: :offer, orders: own, usual_depot_id: none }
  leftovers = still_to_enter(outcomes, open)
  ids = leftovers.map(it => it.order_id)
  shown = ids.map(id => copy left[id.to_int() else panic("the ids are positions")])
  expect Set.of(ids).size == ids.size
  expect leftovers.map(it => it.terms) == shown.map(it => it.terms())

  for kind in left {
    [had, has, offered] = [left, entered, shown].map(
      offers => offers.count(it => it.depot == kind.depot and it.tons == kind.tons)
    ) else never
    expect offered == max(0, had - has)
    expect shown.count(it => it == kind)
      <= max(0, left.count(it => it == kind) - entered.count(it => it == kind))
  }
}

test "carried orders change no button, even once they're changed, and nor do new orders' last days" (
  left: List<Drawn>,
  entered: List<Drawn>,
  carried: List<(Drawn, Drawn)>,
) {
  var outcomes = List.filled_by(left.size, i => outcome_with(i, left[i], i % 2))
  own = entered.map(it => OwnOrder { id: "", market: 2, terms: it.terms() })
  var open = OpenOrders { market: 2, side: :offer, orders: own, usual_depot_id: none }
  expected = still_to_enter(outcomes, open)

  for edit order in open.orders { order.terms.last_day = time.date(Moment.epoch()) }
  for (rest, changed) in carried {
    id = outcomes.size
    outcomes.push(Outcome { ..outcome_with(id, rest, 0), fate: :carried })
    open.orders.insert(0, OwnOrder { id: "{id}", market: 2, terms: changed.terms() })
  }

  expect still_to_enter(outcomes, open) == expected
}

test "a button's order takes away that button, and blank forms' orders count among the rest" (
  left: List<(Drawn, Drawn?)>,
  entered: List<Drawn>,
) {
  own = entered.map(it => OwnOrder { id: "", market: 2, terms: it.terms() })
  blanks_only = OpenOrders { market: 2, side: :offer, orders: own, usual_depot_id: none }
  var open = copy blanks_only, outcomes = List<Outcome>(), unpressed = List<Outcome>()
  for i, (rest, typed) in left {
    outcomes.push(outcome_with(i, rest, i % 2))
    if typed is some(again) {
      open.orders.insert(0, OwnOrder { id: "", market: 2, terms: again.terms(), stands_for: "{i}" })
    } else {
      unpressed.push(outcomes[i])
    }
  }

  expect still_to_enter(outcomes, open) == still_to_enter(unpressed, blanks_only)
}
