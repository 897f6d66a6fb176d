// These tests break each rule in `State.rules` on purpose. The mutations never do, so nothing else
// would notice if a rule were weakened or removed.

fn an_offer(owner: Str, tons: Int = 10) -> Private<Order> {
  Private(owner, Order {
    side: :offer,
    depot_id: "biggar",
    tons,
    limit: 200,
    entered_at: Moment.epoch(),
  })
}

fn a_bid(owner: Str) -> Private<Order> {
  Private(owner, Order {
    side: :bid,
    depot_id: none,
    tons: 10,
    limit: 215,
    entered_at: Moment.epoch(),
  })
}

// Market 2 is open. In both it and market 1, Ann offers 10 tons from Biggar, and Max bids for 10.
fn sample() -> State {
  var db = State { open_market: 2 }
  db.depots.put("biggar", Depot { name: "Biggar", hauling: 5 })
  for market in 1..=2 {
    db.orders.put((market, "offer"), an_offer("ann"))
    db.orders.put((market, "bid"), a_bid("max"))
  }

  db.closings.put(1, closing_at(Moment.epoch(), 210))
  db.trades.put((1, "offer"), a_sale("ann", 10))
  db.trades.put((1, "bid"), a_purchase(10))
  db
}

const next_day = Moment.epoch() + 24h

fn a_sale(owner: Str, tons: Int) -> Private<Trade> {
  Private(owner, Trade { side: :offer, depot_id: "biggar", tons })
}

fn a_purchase(tons: Int) -> Private<Trade> {
  Private("max", Trade { side: :bid, depot_id: none, tons })
}

fn closing_at(now: Moment, price: amounts.Dollars, tons: Int = 10) -> Closing {
  var hauling = rows.HaulingCosts { by_depot: Map() }
  hauling.by_depot["biggar"] = 5
  Closing { date: market_date(now), closed_at: now, price, tons, hauling }
}

// Closes market 2 without any of the auction's care. The defaults make a fair close.
fn force_close(
  edit db: State,
  price: amounts.Dollars = 210,
  seller: Str = "ann",
  sold: Int = 10,
  bought: Int = 10,
  now: Moment = next_day,
) {
  db.closings.put(2, closing_at(now, price, tons: sold))
  db.trades.put((2, "offer"), a_sale(seller, sold))
  db.trades.put((2, "bid"), a_purchase(bought))
  db.open_market = 3
}

// Returns whether the rules let `user_id` make this edit.
fn is_allowed(user_id: Str, role: Role, now: Moment = next_day, make_edit: fn(edit State)) -> Bool {
  before = sample()
  var after = copy before, tx = saved_state.fake_tx(user_id, now, role.rank())
  make_edit(edit after)
  saved_state.run_rules(before, after, edit tx)
  tx.broken_rule is none  // It's an Error, whose text() is the rule's message, or else its name.
}

test "only a manager can set someone else's name" {
  expect is_allowed("ann", :farmer, db => db.names.put("ann", "Ann"))
  expect not is_allowed("bo", :farmer, db => db.names.put("ann", "Ann"))
  expect is_allowed("bo", :manager, db => db.names.put("ann", "Ann"))
}

test "only a manager can change a depot" {
  role = each(Role.all)
  depot = Depot { name: "Biggar", hauling: 8 }
  expect is_allowed("ann", role, db => db.depots.put("biggar", depot)) == (role is :manager)
}

test "a depot is never deleted" {
  expect not is_allowed("boss", :manager, db => db.depots.remove("biggar"))
}

test "nobody writes another person's order" {
  expect is_allowed("ann", :farmer, db => db.orders.put((2, "offer"), an_offer("ann", tons: 5)))
  expect not is_allowed("bo", :farmer, db => db.orders.put((2, "new"), an_offer("ann")))
  expect not is_allowed("bo", :farmer, db => db.orders.put((2, "offer"), an_offer("bo")))
  expect not is_allowed("bo", :farmer, db => db.orders.remove((2, "offer")))
  expect is_allowed("boss", :manager, db => db.orders.remove((2, "offer")))
}

test "only farmers offer, and only mills bid" {
  role = each(Role.all)
  expect is_allowed("cy", role, db => db.orders.put((2, "new"), an_offer("cy")))
    == (role is :farmer)
  expect is_allowed("cy", role, db => db.orders.put((2, "new"), a_bid("cy"))) == (role is :mill)
}

test "no order changes after its market has closed" {
  expect not is_allowed(
    "ann",
    :farmer,
    db => db.orders.put((1, each("offer", "new")), an_offer("ann", tons: 5)),
  )
  expect not is_allowed("ann", each(:farmer, :manager), db => db.orders.remove((1, "offer")))
}

test "only a manager closes the market, and only once a day" {
  role = each(Role.all)
  expect is_allowed("cy", role, db => force_close(edit db)) == (role is :manager)

  same_day = Moment.epoch() + 1h
  expect not is_allowed(
    "cy",
    role,
    now: same_day,
    db => force_close(edit db, now: each(same_day, next_day)),
  )
  expect not is_allowed("cy", role, db => db.open_market = each(1, 3))
}

test "a closed market's price and trades never change" {
  expect not is_allowed("boss", :manager, db => db.closings.put(1, closing_at(Moment.epoch(), 211)))
  expect not is_allowed("boss", :manager, db => db.closings.remove(1))
  expect not is_allowed("boss", :manager, db => db.trades.remove((1, "bid")))
  expect not is_allowed("boss", :manager, db => db.trades.put((each(1, 2), "new"), a_purchase(1)))
}

test "tons bought equal tons sold" {
  expect is_allowed("boss", :manager, db => force_close(edit db, sold: 9, bought: 9))
  expect not is_allowed("boss", :manager, db => force_close(edit db, sold: 9))
  expect not is_allowed("boss", :manager, db => force_close(edit db, bought: 9))
}

test "nobody trades beyond their order or its limit" {
  expect is_allowed("boss", :manager, db => force_close(edit db, price: each(205, 215)))
  expect not is_allowed("boss", :manager, db => force_close(edit db, price: each(204.99, 215.01)))
  expect not is_allowed("boss", :manager, db => force_close(edit db, sold: 11, bought: 11))
  expect not is_allowed("boss", :manager, db => force_close(edit db, seller: "bo"))
}
