// The orders in a market, as the auction sees them: with their costs, and without their owners.
// The auction counts prices in cents a ton, at the terminal.
import /share/amounts { Fee, Hauling, Limit, Side, Tons }
import ./model

// A bid is for delivery at the terminal, so it has no hauling, and the fee doesn't count for it.
pub data Lot { side: Side, tons: Tons, limit: Limit, hauling: Hauling = 0, fee: Fee = 0 }

// The worst price at which it trades.
pub fn Lot.terminal_limit(self) -> Int {
  match @side {
    :offer => @limit.units + @hauling.units + @fee.units
    :bid => @limit.units
  }
}

// How much better this price is for the lot than its limit. It's negative if the price is worse.
pub fn Lot.margin(self, price: Int) -> Int {
  if @side is :offer { price - @terminal_limit() } else { @terminal_limit() - price }
}

// The tons that farmers would sell at this price.
pub fn supply(lots: [Lot], price: Int) -> Int {
  claim result == model.supply(lots, price)

  lots.sum(lot => if lot.side is :offer and lot.terminal_limit() <= price { lot.tons } else { 0 })
}

// The tons that mills would buy at this price.
pub fn demand(lots: [Lot], price: Int) -> Int {
  claim result == model.demand(lots, price)

  lots.sum(lot => if lot.side is :bid and lot.terminal_limit() >= price { lot.tons } else { 0 })
}

// The tons that would trade at this price.
pub fn volume(lots: [Lot], price: Int) -> Int { min(supply(lots, price), demand(lots, price)) }
