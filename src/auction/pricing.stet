// Finds the day's price. Several prices may trade the most grain, but at some of those a farmer
// could ask for less than the price and still not sell. So this picks among the balanced ones, at
// which each side can take all of the other's orders that beat the price.
import ./book { Lot, demand, supply }
import ./model

// No order's limit is higher, even with its hauling and the fee.
const top_price = 11_100_00

pub type Cents = Int where 0 <= it <= top_price

// Returns the middle of the balanced prices, with half a cent rounded up.
pub fn best_price(lots: [Lot]) -> Cents {
  claim model.is_balanced(lots, result)

  // No other price trades more grain.
  claim every other: Int { model.volume(lots, other) <= model.volume(lots, result) } by {
    model.balanced_trades_most(lots, result, other)
  }

  lowest = first_price_with_surplus(lots, 0)
  highest = first_price_with_surplus(lots, 1)
  price = (lowest + highest + 1) / 2

  proof surplus_rises(lots, highest, lowest - 1)
  proof surplus_rises(lots, lowest, price)
  proof surplus_rises(lots, price - 1, highest - 1)
  price
}

// Returns the lowest price whose surplus is at least `tons`, or else the top price.
fn first_price_with_surplus(lots: [Lot], tons: Int) -> Cents {
  claim result == 0 or surplus(lots, result - 1) < tons
  claim result == top_price or surplus(lots, result) >= tons

  var low = 0, high = top_price
  while low < high {
    middle = (low + high) / 2
    left_over = supply(lots, middle) - demand(lots, middle + 1)
    if left_over < tons { low = middle + 1 } else { high = middle }
  }

  low
}

// What's left of the supply at this price, once every bid that beats it has been filled.
spec fn surplus(lots: [Lot], price: Int) -> Int {
  model.supply(lots, price) - model.demand(lots, price + 1)
}

proof fn surplus_rises(lots: [Lot], low: Int, high: Int) {
  claim if low <= high { surplus(lots, low) <= surplus(lots, high) }
}
