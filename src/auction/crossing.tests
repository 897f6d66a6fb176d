import ./book { DrawnLot, bid, offer }

test "hauling decides which farmer sells" {
  (far, near) = (offer(100, 200, hauling: 30), offer(100, 210, hauling: 5))
  expect cross([far, near, bid(100, 225)])
    == Crossing { price: 220_00, tons: 100, fills: [0, 100, 100] }
}

test "offers that tie once hauling is added share what a cheaper one leaves" {
  lots = [offer(100, 210, hauling: 10), offer(40, 190), offer(50, 215, hauling: 5), bid(140, 240)]
  expect cross(lots) == Crossing { price: 220_00, tons: 140, fills: [67, 40, 33, 140] }
}

test "tied bids share too, and the earliest gets an odd ton" {
  lots = [bid(50, 230), bid(50, 230), offer(110, 200), bid(50, 230), bid(10, 231)]
  expect cross(lots) == Crossing { price: 230_00, tons: 110, fills: [34, 33, 110, 33, 10] }
}

test "if both sides are tied at the price, the smaller is filled" {
  lots = [offer(30, 220), offer(60, 220), bid(20, 220), bid(10, 220)]
  expect cross(lots) == Crossing { price: 220_00, tons: 30, fills: [10, 20, 20, 10] }
}

test "nothing trades if a side is empty, or if hauling puts the offers a cent too high" {
  expect cross([]).tons == 0
  expect cross([offer(10, 200)]).fills == [0] and cross([bid(10, 200)]).fills == [0]
  expect cross([offer(10, 200, hauling: 10.01), bid(10, 210)]).fills == [0, 0]
}

test "the order of the lots changes no more than who gets an odd ton" (drawn: List<DrawnLot>) {
  lots = drawn.map(it => it.lot())
  (forward, backward) = (cross(lots), cross(lots.reversed()))
  expect forward.price == backward.price and forward.tons == backward.tons
  for i, tons in backward.fills.reversed() { expect (tons - forward.fills[i]).abs() <= 1 }
}
