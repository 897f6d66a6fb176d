// These tests break each rule in `State.rules` on purpose. The mutations never do, so nothing else
// would notice if a rule were weakened or removed.

fn offer(tons: Int, limit: Dollars) -> Order {
  Order { side: :offer, depot_id: "biggar", tons, limit, entered_at: Moment.epoch() }
}

fn bid(tons: Int, limit: Dollars) -> Order {
  Order { side: :bid, depot_id: none, tons, limit, entered_at: Moment.epoch() }
}

fn until(day: Moment, order: Order) -> Order { Order { ..order, last_day: market_date(day) } }

fn an_offer(owner: Str, tons: Int = 10) -> Private<Order> { Private(owner, offer(tons, 200)) }

fn a_bid(owner: Str) -> Private<Order> { Private(owner, bid(10, 215)) }

// By default it lists Ann's open offer.
fn a_notice(
  owner: Str = "ann",
  market: Int = 2,
  id: Str = "offer",
  order: Private<Order>? = an_offer("ann"),
  now: Moment = next_day,
  reason: rows.Reason = :disabled,
) -> Private<Notice> {
  var orders = Map<Text, Private<Order>>()
  if order is some(listed) { orders[id] = listed }
  Private(owner, Notice { market, date: market_date(now), reason, orders })
}

// Market 2 is open. In both it and market 1, Ann offers 10 tons from Biggar, and Max bids for 10.
// Ann has a notice of an earlier offer.
fn sample() -> State {
  var db = State { open_market: 2 }
  db.depots.put("biggar", Depot { name: "Biggar", hauling: 5 })
  for market in 1..=2 {
    db.orders.put((market, "offer"), an_offer("ann"))
    db.orders.put((market, "bid"), a_bid("max"))
  }

  db.closings.put(1, closing_at(Moment.epoch(), 210))
  db.trades.put((1, "offer"), a_sale("ann", 10))
  db.trades.put((1, "bid"), a_purchase(10))
  db.notices.put("earlier", a_notice(id: "gone"))
  db
}

const next_day = Moment.epoch() + 24h

fn a_sale(owner: Str, tons: Int) -> Private<Trade> {
  Private(owner, Trade { side: :offer, depot_id: "biggar", tons })
}

fn a_purchase(tons: Int) -> Private<Trade> {
  Private("max", Trade { side: :bid, depot_id: none, tons })
}

fn closing_at(now: Moment, price: Dollars?, tons: Int = 10) -> Closing {
  var hauling = rows.HaulingCosts { by_depot: Map() }
  hauling.by_depot["biggar"] = 5
  Closing { date: market_date(now), closed_at: now, price, tons, hauling }
}

// Closes market 2 without any of the auction's care. The defaults make a fair close.
fn force_close(
  edit db: State,
  price: Dollars = 210,
  seller: Str = "ann",
  sold: Int = 10,
  bought: Int = 10,
  now: Moment = next_day,
) {
  db.closings.put(2, closing_at(now, price, tons: sold))
  db.trades.put((2, "offer"), a_sale(seller, sold))
  db.trades.put((2, "bid"), a_purchase(bought))
  db.open_market = 3
}

// Returns whether the rules let `user_id` make this edit.
fn is_allowed(user_id: Str, role: Role, now: Moment = next_day, make_edit: fn(edit State)) -> Bool {
  before = sample()
  var after = copy before, tx = saved_state.fake_tx(user_id, now, role.rank())
  make_edit(edit after)
  saved_state.run_rules(before, after, edit tx)
  tx.broken_rule is none  // It's an Error, whose text() is the rule's message, or else its name.
}

// Returns the first rule that's broken by a close at `price`, in which each order trades those
// tons.
fn broken_by(
  price: Dollars?,
  fills: [(Order, Int)],
  posted_tons: Int? = none,
  fee: Fee = 0,
) -> Text? {
  var before = State { fee }
  before.depots.put("biggar", Depot { name: "Biggar", hauling: 5 })
  for i, (order, _) in fills { before.orders.put((1, "{i}"), Private("trader-{i}", order)) }

  var after = copy before
  after.open_market = 2
  for i, (order, tons) in fills {
    if tons == 0 { continue }
    trade = Trade { side: order.side, depot_id: order.depot_id, tons }
    after.trades.put((1, "{i}"), Private("trader-{i}", trade))
  }

  sold = fills.sum(((order, tons)) => if order.side is :offer { tons } else { 0 })
  after.closings.put(1, Closing { ..closing_at(next_day, price, tons: posted_tons else sold), fee })
  var tx = saved_state.fake_tx("boss", next_day, Role.manager.rank())
  saved_state.run_rules(before, after, edit tx)
  tx.broken_rule.map(rule => "{rule.text()}")
}

test "only a manager can set someone else's name" {
  expect is_allowed("ann", :farmer, db => db.names.put("ann", "Ann"))
  expect not is_allowed("bo", :farmer, db => db.names.put("ann", "Ann"))
  expect is_allowed("bo", :manager, db => db.names.put("ann", "Ann"))
}

test "an invitation stands only while its sender is a manager" {
  (role, is_disabled) = (each(Role.all), each(true, false))
  var before = State {}, tx = saved_state.fake_tx("boss", next_day, Role.manager.rank())
  meg = members.add_account(edit tx, "meg", members.no_password(), database)
  before.invitations.put("cy", Invitation { sender_id: meg.id })
  members.set_role(edit tx, meg.id, role.rank(), members.allowed_by_app(), database)
  if is_disabled {
    members.disable(edit tx, meg.id, members.allowed_by_app(), database)
  }

  saved_state.run_rules(before, before, edit tx)
  expect (tx.broken_rule is none) == (role is :manager and not is_disabled)
  expect not is_allowed("ann", :farmer, db => db.invitations.put("cy", Invitation {
    sender_id: "ann",
  }))
}

test "only a manager can change a depot" {
  role = each(Role.all)
  depot = Depot { name: "Biggar", hauling: 8 }
  expect is_allowed("ann", role, db => db.depots.put("biggar", depot)) == (role is :manager)
}

test "only a manager can change the fee" {
  role = each(Role.all)
  expect is_allowed("ann", role, db => db.fee = 2) == (role is :manager)
}

test "a depot is never deleted" {
  expect not is_allowed("boss", :manager, db => db.depots.remove("biggar"))
}

test "a depot isn't given a name that looks like another's" {
  (name, is_distinct) = each(("Rosetown", true), ("rose  town", false), ("Rose\ttown", false))
  expect is_distinct == is_allowed("boss", :manager, db => {
    db.depots.put("first", Depot { name: "Rose town", hauling: 5 })
    db.depots.put("second", Depot { name, hauling: 5 })
  })
}

test "nobody writes another person's order" {
  expect is_allowed("ann", :farmer, db => db.orders.put((2, "offer"), an_offer("ann", tons: 5)))
  expect not is_allowed("bo", :farmer, db => db.orders.put((2, "new"), an_offer("ann")))
  expect not is_allowed("bo", :farmer, db => db.orders.put((2, "offer"), an_offer("bo")))
  expect not is_allowed("bo", :farmer, db => db.orders.remove((2, "offer")))
  expect is_allowed("boss", :manager, db => take_offer(edit db, a_notice()))
  expect not is_allowed("bo", :farmer, db => take_offer(edit db, a_notice()))
}

fn take_offer(edit db: State, notice: Private<Notice>) {
  db.orders.remove((2, "offer"))
  db.notices.put("new", notice)
}

test "a trader gets a notice of each order that someone else takes away" {
  expect is_allowed("ann", :farmer, db => db.orders.remove((2, "offer")))
  expect not is_allowed("boss", :manager, db => db.orders.remove((2, "offer")))
  expect not is_allowed("boss", :manager, db => {
    take_offer(edit db, a_notice())
    db.orders.remove((2, "bid"))
  })

  wrong = each(
    a_notice(owner: "bo"),
    a_notice(market: 1),
    a_notice(id: "other"),
    a_notice(order: an_offer("ann", tons: 9)),
  )
  expect not is_allowed("boss", :manager, db => take_offer(edit db, wrong))
}

test "a notice lists only its owner's orders, as they were withdrawn" {
  expect not is_allowed("boss", :manager, db => db.notices.put("new", a_notice()))

  wrong = each(
    a_notice(owner: "bo"),
    a_notice(order: none),
    a_notice(order: an_offer("ann", tons: 9)),
    a_notice(now: Moment.epoch()),
  )
  expect not is_allowed("boss", :manager, db => {
    take_offer(edit db, a_notice())
    db.notices.put("another", wrong)
  })
}

test "a notice stays as it is until its owner dismisses it" {
  role = each(Role.all)
  expect is_allowed("ann", role, db => db.notices.remove("earlier"))
  expect not is_allowed("cy", role, db => db.notices.remove("earlier"))
  expect not is_allowed(each("ann", "boss"), :manager, db => {
    db.orders.remove((2, "offer"))
    db.notices.put("earlier", a_notice())
  })
}

test "only farmers offer, and only mills bid" {
  role = each(Role.all)
  expect is_allowed("cy", role, db => db.orders.put((2, "new"), an_offer("cy")))
    == (role is :farmer)
  expect is_allowed("cy", role, db => db.orders.put((2, "new"), a_bid("cy"))) == (role is :mill)
}

fn offered_again(lapsed_id: Text?) -> Private<Order> {
  Private("ann", Order { ..offer(10, 200), stands_for: lapsed_id })
}

test "an order stands for the same lapsed tons for life, and is the only open one that does" {
  other: Text? = each(some("lapsed"), some("other"), none)
  expect (other != "lapsed") == is_allowed("ann", :farmer, db => {
    db.orders.put((2, "first"), offered_again("lapsed"))
    db.orders.put((2, "second"), offered_again(other))
  })

  var before = sample(), tx = saved_state.fake_tx("ann", next_day, Role.farmer.rank())
  before.orders.put((2, "first"), offered_again("lapsed"))
  var after = copy before
  after.orders.put((2, "first"), offered_again(other))
  saved_state.run_rules(before, after, edit tx)
  expect (tx.broken_rule is none) == (other == "lapsed")
}

test "no order changes after its market has closed" {
  expect not is_allowed(
    "ann",
    :farmer,
    db => db.orders.put((1, each("offer", "new")), an_offer("ann", tons: 5)),
  )
  expect not is_allowed("ann", each(:farmer, :manager), db => db.orders.remove((1, "offer")))
}

test "only a manager closes the market, and only once a day" {
  role = each(Role.all)
  expect is_allowed("cy", role, db => force_close(edit db)) == (role is :manager)

  same_day = Moment.epoch() + 1h
  expect not is_allowed(
    "cy",
    role,
    now: same_day,
    db => force_close(edit db, now: each(same_day, next_day)),
  )
  expect not is_allowed("cy", role, db => db.open_market = each(1, 3))
}

test "a closed market's price and trades never change" {
  expect not is_allowed("boss", :manager, db => db.closings.put(1, closing_at(Moment.epoch(), 211)))
  expect not is_allowed("boss", :manager, db => db.closings.put(1, Closing {
    ..closing_at(Moment.epoch(), 210),
    fee: 2,
  }))

  expect not is_allowed("boss", :manager, db => db.closings.remove(1))
  expect not is_allowed("boss", :manager, db => db.trades.remove((1, "bid")))
  expect not is_allowed("boss", :manager, db => db.trades.put((each(1, 2), "new"), a_purchase(1)))
}

test "a close takes the fee as it stands" {
  fee: Fee = each(0, 2)
  expect (fee == 0) == is_allowed("boss", :manager, db => {
    force_close(edit db)
    db.closings.put(2, Closing { ..closing_at(next_day, 210), fee })
  })
}

test "a farmer's limit counts after the fee, and a mill's doesn't" {
  pair = [(offer(10, 200), 10), (bid(10, 215), 10)]
  expect broken_by(each(207, 215), pair, fee: 2) is none
  expect broken_by(206.99, pair, fee: 2) == "nobody trades beyond their order or its limit"
  expect broken_by(none, [(offer(10, 200), 0), (bid(10, 206.99), 0)], fee: 2) is none
  expect broken_by(none, [(offer(10, 200), 0), (bid(10, 207), 0)], fee: 2)
    == "no grain is left that could have traded"
  expect broken_by(207, [(offer(30, 200), 10), (bid(10, 215), 10)], fee: 2) is none
}

test "tons bought equal tons sold" {
  expect broken_by(205, [(offer(10, 200), 9), (bid(9, 215), 9)]) is none
  sold = each(8, 10)
  expect broken_by(205, [(offer(10, 200), sold), (bid(9, 215), 9)], posted_tons: each(sold, 9))
    == "tons bought equal tons sold"
  expect not is_allowed("boss", :manager, db => force_close(edit db, sold: 9))
  expect not is_allowed("boss", :manager, db => force_close(edit db, bought: 9))
}

test "nobody trades beyond their order or its limit" {
  expect is_allowed("boss", :manager, db => force_close(edit db, price: each(205, 215)))
  expect not is_allowed("boss", :manager, db => force_close(edit db, price: each(204.99, 215.01)))
  expect not is_allowed("boss", :manager, db => force_close(edit db, sold: 11, bought: 11))
  expect not is_allowed("boss", :manager, db => force_close(edit db, seller: "bo"))

  // Another rule would refuse too many tons as well, so this names the rule.
  expect broken_by(205, [(offer(10, 200), 11), (bid(11, 215), 11)])
    == "nobody trades beyond their order or its limit"
}

test "an order takes part in a close up to its last day, and never after it" {
  (on_time, expired) = (until(next_day, offer(10, 200)), until(Moment.epoch(), offer(10, 200)))
  expect broken_by(205, [(on_time, 10), (bid(10, 205), 10)]) is none
  expect broken_by(none, [(on_time, 0), (bid(10, 205), 0)])
    == "no grain is left that could have traded"
  expect broken_by(none, [(expired, 0), (bid(10, 205), 0)]) is none
  expect broken_by(210, [(expired, 0), (offer(10, 200), 10), (bid(20, 210), 10)]) is none
  expect broken_by(205, [(expired, 10), (bid(10, 205), 10)])
    == "nobody trades beyond their order or its limit"
}

test "no grain is left that could have traded" {
  expect broken_by(205, [(offer(10, 200), 10), (bid(10, 205), 10)]) is none
  expect broken_by(205, [(offer(30, 200), 10), (bid(10, 205), 10)]) is none
  expect broken_by(none, [(offer(10, 200), 0), (bid(10, 204.99), 0)]) is none
  expect broken_by(none, []) is none

  rule = "no grain is left that could have traded"
  expect broken_by(none, [(offer(10, 200), 0), (bid(10, 205), 0)]) == rule
  expect broken_by(205, [(offer(10, 200), 9), (bid(10, 205), 9)]) == rule
  expect broken_by(205, [(offer(10, 200), 10), (offer(5, 200), 0), (bid(20, 205), 10)]) == rule
}

test "an order that beats the price isn't left out, or filled in part" {
  rule = "every order gets its share"
  tons = each(0, 9)
  expect broken_by(210, [
    (offer(10, 204.99), tons),
    (offer(20, 205), 20 - tons),
    (bid(20, 210), 20),
  ]) == rule
  expect broken_by(210, [(bid(10, 210.01), tons), (bid(20, 210), 20 - tons), (offer(20, 205), 20)])
    == rule
}

// The smaller order's exact share is 3 t of 9, and 3⅓ t of 10.
test "a tied order gets less than a ton more or less than its exact share" {
  (total, share) = (each(9, 10), each(0..=6))
  is_fair = share == 3 or (share == 4 and total == 10)
  rule = if is_fair { none } else { some("every order gets its share") }
  expect broken_by(205, [
    (offer(10, 200), share),
    (offer(20, 200), total - share),
    (bid(total, 215), total),
  ]) == rule
  expect broken_by(215, [
    (bid(10, 215), share),
    (bid(20, 215), total - share),
    (offer(total, 200), total),
  ]) == rule
}

const later_day = next_day + 24h

// Returns whether the rules allow a close at which Ann sells 10 t of her offer, and the next market
// then has just these orders.
fn may_carry(offered: Order, carried: [(Str, Private<Order>)]) -> Bool {
  var before = sample()
  before.orders.put((2, "offer"), Private("ann", offered))
  var after = copy before, tx = saved_state.fake_tx("boss", next_day, Role.manager.rank())
  force_close(edit after, price: 205)
  for (id, order) in carried { after.orders.put((3, id), order) }
  saved_state.run_rules(before, after, edit tx)
  tx.broken_rule is none
}

test "a close carries exactly the unfilled tons, on their trader's terms" {
  standing = Order { ..until(later_day, offer(30, 200)), traded_before: 5 }
  rest = Order { ..standing, tons: 20, traded_before: 15 }
  expect may_carry(standing, [("offer", Private("ann", rest))])
  expect not may_carry(standing, [])
  expect not may_carry(standing, [("offer", Private("bo", rest))])
  expect not may_carry(standing, [("other", Private("ann", rest))])
  expect not may_carry(standing, [("offer", Private("ann", rest)), ("bid", a_bid("max"))])

  for wrong in [
    Order { ..rest, tons: 21 },
    Order { ..rest, tons: 19 },
    Order { ..rest, traded_before: 10 },
    Order { ..rest, limit: 199 },
    Order { ..rest, depot_id: "rosetown" },
    Order { ..rest, entered_at: next_day },
    Order { ..rest, last_day: none },
    Order { ..rest, stands_for: "other" },
  ] {
    expect not may_carry(standing, [("offer", Private("ann", wrong))])
  }
}

test "nothing is carried from an order that's filled, or has no later last day" {
  ending = each(offer(30, 200), until(next_day, offer(30, 200)), until(later_day, offer(10, 200)))
  expect may_carry(ending, [])
  rest = Order { ..ending, tons: 20, traded_before: 10 }
  expect not may_carry(ending, [("offer", Private("ann", rest))])
}

test "a close writes no order outside the market that it opens" {
  market = each(1, 2, 4)
  expect not is_allowed("boss", :manager, db => {
    force_close(edit db)
    db.orders.put((market, "new"), an_offer("ann"))
  })
}

// Returns whether the rules allow a close at which Ann sells 10 t of her offer while Biggar is
// paused, and which gives just these notices.
fn may_stop(offered: Order, notices: [Private<Notice>], carried: Private<Order>? = none) -> Bool {
  var before = sample()
  before.depots.put("biggar", Depot { name: "Biggar", hauling: 5, is_taking_offers: false })
  before.orders.put((2, "offer"), Private("ann", offered))
  var after = copy before, tx = saved_state.fake_tx("boss", next_day, Role.manager.rank())
  force_close(edit after, price: 205)
  for i, notice in notices { after.notices.put("new-{i}", notice) }
  if carried is some(order) { after.orders.put((3, "offer"), order) }
  saved_state.run_rules(before, after, edit tx)
  tx.broken_rule is none
}

test "a farmer gets one notice of the tons that a pause kept from being carried" {
  standing = until(later_day, offer(30, 200))
  rest = Private("ann", Order { ..standing, tons: 20, traded_before: 10 })
  notice = a_notice(order: rest, reason: :depot_paused)
  expect may_stop(standing, [notice])
  expect not may_stop(standing, [notice], carried: rest)
  expect not may_stop(standing, []) and not may_stop(standing, [notice, notice])
  expect may_stop(offer(30, 200), []) and not may_stop(offer(30, 200), [notice])

  for wrong in [
    a_notice(order: rest),
    a_notice(order: Private("ann", standing), reason: :depot_paused),
    a_notice(owner: "bo", order: rest, reason: :depot_paused),
    a_notice(market: 3, order: rest, reason: :depot_paused),
    a_notice(order: rest, now: later_day, reason: :depot_paused),
  ] {
    expect not may_stop(standing, [wrong]) and not may_stop(standing, [notice, wrong])
  }
}
