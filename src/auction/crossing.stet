// Crosses a market's offers with its bids, at one price.
import /share/amounts { Side }
import ./book { Lot, volume }
import ./model
import ./pricing { Cents, best_price }
import ./sharing { is_fair, share_out }

// `fills` has the tons that each lot trades. If `tons` is 0, the price means nothing.
pub data Crossing { price: Cents, tons: Int, fills: List<Int> }

// Of two tied lots with an equal right to an odd ton, the earlier in `lots` gets it.
pub fn cross(lots: [Lot]) -> Crossing {
  claim result.fills.size == lots.size

  // No other price would have traded more grain.
  claim result.tons == model.volume(lots, result.price)
  claim every other: Int { model.volume(lots, other) <= result.tons }

  // Tons bought equal tons sold.
  claim model.filled(lots, result.fills, :offer) == result.tons
  claim model.filled(lots, result.fills, :bid) == result.tons

  // Nobody trades more than they asked to, or at worse than their limit after hauling and the fee.
  claim every i, lot in lots { 0 <= result.fills[i] <= lot.tons }
  claim every i, lot in lots {
    if result.fills[i] > 0 { model.accepts(lot, result.price) }
  }

  // A lot that beats the price is filled in full, and those that are tied share the rest.
  claim every i, lot in lots {
    if model.beats(lot, result.price) { result.fills[i] == lot.tons }
  }

  claim every i, lot in lots {
    if model.is_tied(lot, result.price) { has_fair_share(lots, lot, result.price, result.fills[i]) }
  }

  price = best_price(lots)
  (sold, bought) = (fill_side(lots, :offer, price), fill_side(lots, :bid, price))
  fills = List.filled_by(lots.size, i => sold[i] + bought[i])
  Crossing { price, tons: volume(lots, price), fills }
}

// Returns the tons that each of one side's lots trades, and 0 for each of the other's.
fn fill_side(lots: [Lot], side: Side, price: Cents) -> List<Int> {
  proved require model.is_balanced(lots, price)
  claim result.size == lots.size and result.sum() == model.volume(lots, price)
  claim every i, lot in lots { 0 <= result[i] <= lot.tons }
  claim every i, lot in lots {
    if result[i] > 0 { lot.side == side and model.accepts(lot, price) }
  }

  claim every i, lot in lots {
    if lot.side == side and model.beats(lot, price) { result[i] == lot.tons }
  }

  claim every i, lot in lots {
    if lot.side == side and model.is_tied(lot, price) {
      has_fair_share(lots, lot, price, result[i])
    }
  }

  ahead =
    lots.map(lot => if lot.side == side and lot.margin(price) > 0 { Int(lot.tons) } else { 0 })
  tied =
    lots.map(lot => if lot.side == side and lot.margin(price) == 0 { Int(lot.tons) } else { 0 })
  prove ahead.sum() == model.tons_ahead(lots, side, price)
  prove tied.sum() == model.tons_tied(lots, side, price)
  proof model.tied_lots_cover_the_rest(lots, side, price)

  shares = share_out(volume(lots, price) - ahead.sum(), tied)
  List.filled_by(lots.size, i => ahead[i] + shares[i])
}

pub spec fn has_fair_share(lots: [Lot], lot: Lot, price: Int, fill: Int) -> Bool {
  left = model.volume(lots, price) - model.tons_ahead(lots, lot.side, price)
  is_fair(fill, left, lot.tons, model.tons_tied(lots, lot.side, price))
}
