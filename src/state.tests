// These tests break each rule in `State.rules` on purpose. The mutations never do, so nothing else
// would notice if a rule were weakened or removed.

fn an_offer(owner: Str, tons: Int = 10) -> Private<Order> {
  Private(owner, Order {
    side: :offer,
    depot_id: "biggar",
    tons,
    limit: 200,
    entered_at: Moment.epoch(),
  })
}

fn a_bid(owner: Str) -> Private<Order> {
  Private(owner, Order {
    side: :bid,
    depot_id: none,
    tons: 10,
    limit: 215,
    entered_at: Moment.epoch(),
  })
}

// Market 2 is open. In both it and market 1, Ann offers 10 tons from Biggar, and Max bids for 10.
fn sample() -> State {
  var db = State { open_market: 2 }
  db.depots.put("biggar", Depot { name: "Biggar", hauling: 5 })
  for market in 1..=2 {
    db.orders.put((market, "offer"), an_offer("ann"))
    db.orders.put((market, "bid"), a_bid("max"))
  }

  db
}

// Returns whether the rules let `user_id` make this edit.
fn is_allowed(user_id: Str, role: Role, make_edit: fn(edit State)) -> Bool {
  before = sample()
  var after = copy before, tx = saved_state.fake_tx(user_id, Moment.epoch(), role.rank())
  make_edit(edit after)
  saved_state.run_rules(before, after, edit tx)
  tx.broken_rule is none  // It's an Error, whose text() is the rule's message, or else its name.
}

test "only a manager can set someone else's name" {
  expect is_allowed("ann", :farmer, db => db.names.put("ann", "Ann"))
  expect not is_allowed("bo", :farmer, db => db.names.put("ann", "Ann"))
  expect is_allowed("bo", :manager, db => db.names.put("ann", "Ann"))
}

test "only a manager can change a depot" {
  role = each(Role.all)
  depot = Depot { name: "Biggar", hauling: 8 }
  expect is_allowed("ann", role, db => db.depots.put("biggar", depot)) == (role is :manager)
}

test "nobody writes another person's order" {
  expect is_allowed("ann", :farmer, db => db.orders.put((2, "offer"), an_offer("ann", tons: 5)))
  expect not is_allowed("bo", :farmer, db => db.orders.put((2, "new"), an_offer("ann")))
  expect not is_allowed("bo", :farmer, db => db.orders.put((2, "offer"), an_offer("bo")))
  expect not is_allowed("bo", :farmer, db => db.orders.remove((2, "offer")))
  expect is_allowed("boss", :manager, db => db.orders.remove((2, "offer")))
}

test "only farmers offer, and only mills bid" {
  role = each(Role.all)
  expect is_allowed("cy", role, db => db.orders.put((2, "new"), an_offer("cy")))
    == (role is :farmer)
  expect is_allowed("cy", role, db => db.orders.put((2, "new"), a_bid("cy"))) == (role is :mill)
}

test "no order changes after its market has closed" {
  expect not is_allowed(
    "ann",
    :farmer,
    db => db.orders.put((1, each("offer", "new")), an_offer("ann", tons: 5)),
  )
  expect not is_allowed("ann", each(:farmer, :manager), db => db.orders.remove((1, "offer")))
}
