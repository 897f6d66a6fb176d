import ./book { DrawnLot, bid, offer, volume }

test "the price is halfway between an offer with its hauling and a bid of the same size" {
  expect best_price([offer(100, 200, hauling: 10), bid(100, 230)]) == 220_00
}

test "half a cent goes to the farmers" {
  expect best_price([offer(100, 200), bid(100, 200.01)]) == 200_01
}

test "the price doesn't pass an order that's left out" {
  expect best_price([offer(100, 200), offer(100, 210), bid(100, 250)]) == 205_00
  expect best_price([offer(100, 200), bid(100, 240), bid(100, 250)]) == 245_00
}

test "the side that has too much gets just its limit" {
  expect best_price([offer(150, 200), bid(100, 250)]) == 200_00
  expect best_price([offer(100, 200), bid(150, 250)]) == 250_00
}

test "the lowest and the highest limits can trade" {
  expect best_price([offer(1, 0.01), bid(1, 0.01)]) == 1
  expect best_price([offer(100_000, 9_000, hauling: 1_000), bid(100_000, 10_000)]) == 10_000_00
  expect best_price([offer(1, 8_900, hauling: 1_000, fee: 100), bid(1, 10_000)]) == 10_000_00
}

test "it agrees with trying every price" (drawn: List<DrawnLot>) {
  lots = drawn.map(it => it.lot())
  prices = List.filled_by(10, cents => cents)
  most = prices.map(price => volume(lots, price)).max() else 0
  if most == 0 { return }

  fair = prices.filter(price => {
    volume(lots, price) == most
      and supply(lots, price - 1) <= most
      and demand(lots, price + 1) <= most
  })

  expect best_price(lots) == (fair[0] + fair[fair.size - 1]).ceil_div(2)
}
