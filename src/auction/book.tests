// Lots for the auction's tests.

pub fn offer(tons: Tons, limit: Limit, hauling: Hauling = 0, fee: Fee = 0) -> Lot {
  Lot { side: :offer, tons, limit, hauling, fee }
}

pub fn bid(tons: Tons, limit: Limit) -> Lot { Lot { side: :bid, tons, limit } }

pub type FewTons = Int where 1 <= it <= 40
pub type FewCents = Int where 1 <= it <= 6

// Drawn limits are within a few cents of each other, so that ties are common.
pub data DrawnLot { side: Side, tons: FewTons, limit: FewCents, is_hauled: Bool }

pub fn DrawnLot.lot(self) -> Lot {
  limit = amounts.Dollars.units(@limit)
  match @side {
    :offer => offer(@tons, limit, if @is_hauled { 0.02 } else { 0 })
    :bid => bid(@tons, limit)
  }
}

test "an offer counts from its limit plus hauling, and a bid up to its limit" {
  lots = [offer(30, 200, hauling: 12.5), bid(50, 220)]
  expect supply(lots, 212_49) == 0 and supply(lots, 212_50) == 30
  expect demand(lots, 220_00) == 50 and demand(lots, 220_01) == 0
  expect volume(lots, 215_00) == 30
}

test "the fee is added to an offer, and makes no difference to a bid" {
  lots = [offer(30, 200, hauling: 12.5, fee: 2), Lot { ..bid(50, 220), fee: 2 }]
  expect supply(lots, 214_49) == 0 and supply(lots, 214_50) == 30
  expect demand(lots, 220_00) == 50 and demand(lots, 220_01) == 0
}
