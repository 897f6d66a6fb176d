// The words that the auction's claims are written in. They're taken from the brief and never run,
// so a slip in the code can't change them too. Prices are in cents a ton, at the terminal.
import /share/amounts { Side }
import ./book { Lot }

// Whether this price is no worse than the lot's limit, after hauling and the fee.
pub spec fn accepts(lot: Lot, price: Int) -> Bool {
  match lot.side {
    :offer => price - lot.hauling.units - lot.fee.units >= lot.limit.units
    :bid => price <= lot.limit.units
  }
}

// A lot beats a price if it would still trade at one that was a cent worse for it.
pub spec fn beats(lot: Lot, price: Int) -> Bool {
  accepts(lot, if lot.side is :offer { price - 1 } else { price + 1 })
}

pub spec fn is_tied(lot: Lot, price: Int) -> Bool { accepts(lot, price) and not beats(lot, price) }

pub spec fn offered(lot: Lot, price: Int) -> Int {
  if lot.side is :offer and accepts(lot, price) { lot.tons } else { 0 }
}

pub spec fn wanted(lot: Lot, price: Int) -> Int {
  if lot.side is :bid and accepts(lot, price) { lot.tons } else { 0 }
}

pub spec fn supply(lots: [Lot], price: Int) -> Int { lots.sum(lot => offered(lot, price)) }
pub spec fn demand(lots: [Lot], price: Int) -> Int { lots.sum(lot => wanted(lot, price)) }

pub spec fn volume(lots: [Lot], price: Int) -> Int { min(supply(lots, price), demand(lots, price)) }

pub spec fn tons_ahead(lots: [Lot], side: Side, price: Int) -> Int {
  lots.sum(lot => if lot.side == side and beats(lot, price) { lot.tons } else { 0 })
}

pub spec fn tons_tied(lots: [Lot], side: Side, price: Int) -> Int {
  lots.sum(lot => if lot.side == side and is_tied(lot, price) { lot.tons } else { 0 })
}

// The tons that one side trades, if `fills` has each lot's.
pub spec fn filled(lots: [Lot], fills: [Int], side: Side) -> Int {
  range_list(0, lots.size).sum(i => if lots[i].side == side { fills[i] } else { 0 })
}

// A price is balanced if each side can take all of the other's orders that beat it.
pub spec fn is_balanced(lots: [Lot], price: Int) -> Bool {
  demand(lots, price + 1) <= supply(lots, price) and supply(lots, price - 1) <= demand(lots, price)
}

// A higher price never brings less supply, or more demand.
pub proof fn curves_slope(lots: [Lot], low: Int, high: Int) {
  claim if low <= high { supply(lots, low) <= supply(lots, high) }
  claim if low <= high { demand(lots, low) >= demand(lots, high) }
}

// Above a balanced price there's too little demand to trade more, and below it too little supply.
pub proof fn balanced_trades_most(lots: [Lot], price: Int, other: Int) {
  require is_balanced(lots, price)
  claim volume(lots, other) <= volume(lots, price)

  curves_slope(lots, price + 1, other)  // for a higher price
  curves_slope(lots, other, price - 1)  // for a lower one
}

// At a balanced price, what trades is enough for the lots that beat it, and the tied lots can take
// whatever is left.
pub proof fn tied_lots_cover_the_rest(lots: [Lot], side: Side, price: Int) {
  require is_balanced(lots, price)
  claim 0 <= volume(lots, price) - tons_ahead(lots, side, price) <= tons_tied(lots, side, price)

  curves_slope(lots, price - 1, price)
  curves_slope(lots, price, price + 1)
  prove tons_ahead(lots, :offer, price) == supply(lots, price - 1)
  prove tons_ahead(lots, :bid, price) == demand(lots, price + 1)

  // On each side, a lot that accepts the price either beats it or is tied at it.
  prove tons_ahead(lots, :offer, price) + tons_tied(lots, :offer, price) == supply(lots, price)
  prove tons_ahead(lots, :bid, price) + tons_tied(lots, :bid, price) == demand(lots, price)
}

// None of the totals depends on the order that the lots are listed in.
pub proof fn order_is_ignored(a: [Lot], b: [Lot]) {
  require is_permutation(a, b)
  claim every price: Int { volume(a, price) == volume(b, price) }
  claim every price: Int {
    every side: Side { tons_ahead(a, side, price) == tons_ahead(b, side, price) }
  }

  claim every price: Int {
    every side: Side { tons_tied(a, side, price) == tons_tied(b, side, price) }
  }
}

pub proof fn fill_is_within_total(lots: [Lot], fills: [Int], at: Int) {
  require fills.size == lots.size and 0 <= at < lots.size
  require every i in 0..lots.size { fills[i] >= 0 }
  claim fills[at] <= filled(lots, fills, lots[at].side)
}
