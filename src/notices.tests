import calls { Seen }
import tasks
import test_tabs { BrowserTab, css }
import server/scenarios { TestClient, anonymous, becomes_true, kill, start, wait }
import ./account { signed_in }
import ./co_op { CoOp, bid, close_today, march, offer, open_orders }
import ./depots { change_depot }
import ./main { play }
import ./people { Decision, decide_about, decision_about, invited }
import ./prices
import ./trades
import ./orders { resize }

with scenarios, test_tabs

// The sentence and the orders of each notice on a market page, from the top.
fn notices_on(tab: BrowserTab) -> List<Text> { tab.texts(css(".notice p, .notice li")) }

test "a farmer who was disabled is told of her offers until she dismisses the notice" {
  play(() => {
    co_op = CoOp()
    _ = co_op.ann.send(offer(co_op.biggar, 10, 200))
    wait(1s)
    _ = co_op.ann.send(offer(co_op.rosetown, 30, 190))
    for decision in [Decision.disable, Decision.enable] {
      decide_about("ann", co_op.manager, decision)
    }

    told: List<Text> = [
      "Your orders were withdrawn from market 1 on Mar 1, 2027, because your account was disabled.",
      "Offer of 10 t from Biggar at $200.00 a ton",
      "Offer of 30 t from Rosetown at $190.00 a ton",
    ]
    tab = signed_in("ann").open_tab("/")
    expect tab.is_visible("You have no offers in this market yet.")
    expect notices_on(tab) == told

    co_op.close_day()
    kill()
    start([])
    tab.reload()
    expect tab.is_visible("Market 2 is open") and notices_on(tab) == told

    tab.click("Dismiss")
    expect notices_on(tab).is_empty()
    later = signed_in("ann").open_tab("/")
    expect later.is_visible("Market 2 is open") and notices_on(later).is_empty()
  })
}

test "a mill that's made a manager is told of its bid, and nobody else sees or dismisses that" {
  play(() => {
    CoOp { manager, ann, bo, max, .. } = CoOp()
    _ = max.send(bid(50, 250))
    decide_about("max", manager, :make(:manager))

    dismissal = Server.notices.dismiss(max.send(Server.notices.mine())[0].id)
    expect anonymous().send(dismissal) fails e and e.kind is :signed_out
    for other in [manager, ann, bo] {
      expect other.send(Server.notices.mine()).is_empty()
      expect other.send(dismissal) fails e and e.kind is :not_found
    }

    tab = max.open_tab("/")
    expect tab.is_visible("Close the market")
    expect notices_on(tab) == [
      "Your order was withdrawn from market 1 on Mar 1, 2027, because your role was changed.",
      "Bid for 50 t at $250.00 a ton",
    ]
    tab.click("Dismiss")
    expect notices_on(tab).is_empty()
  })
}

test "a notice gives an order's last day" {
  play(() => {
    CoOp { manager, max, .. } = CoOp()
    _ = max.send(bid(50, 250, until: march(10)))
    decide_about("max", manager, :make(:farmer))
    expect notices_on(max.open_tab("/"))[1..]
      == ["Bid for 50 t at $250.00 a ton, until Mar 10, 2027"]
  })
}

test "there's no notice of an order that its trader withdrew, or whose market has closed" {
  play(() => {
    CoOp { manager, bo, max, biggar, .. } = CoOp()
    _ = bo.send(offer(biggar, 10, 200))
    bo.send(Server.orders.withdraw(Seen.of(open_orders(bo)[0])))
    for decision in [Decision.disable, Decision.enable] { decide_about("bo", manager, decision) }
    expect signed_in("bo").send(Server.notices.mine()).is_empty()

    _ = max.send(bid(10, 200))
    manager.send(close_today(1))
    decide_about("max", manager, :make(:farmer))
    expect max.send(Server.notices.mine()).is_empty()
  })
}

test "each decision has its own notice, the newest first, and none of their orders trades" {
  play(() => {
    CoOp { manager, ann, bo, max, biggar, .. } = CoOp()
    tab = ann.open_tab("/")
    _ = ann.send(offer(biggar, 10, 200))
    decide_about("ann", manager, :make(:mill))
    _ = ann.send(bid(20, 220))
    decide_about("ann", manager, :make(:farmer))

    why = "Your order was withdrawn from market 1 on Mar 1, 2027, because your role was changed."
    of_bid: List<Text> = [why, "Bid for 20 t at $220.00 a ton"]
    of_offer: List<Text> = [why, "Offer of 10 t from Biggar at $200.00 a ton"]
    expect becomes_true(5s, () => notices_on(tab) == of_bid + of_offer)
    tab.click(css("main > header + .notice button"))
    expect notices_on(tab) == of_offer

    _ = bo.send(offer(biggar, 40, 200))
    _ = max.send(bid(40, 225))
    manager.send(close_today(1))
    day = ann.send(Server.prices.closed_market(1)).day
    expect day.tons == 40 and day.price == 215
    expect bo.send(Server.trades.latest()).map(it => it.amount) == [8_400]
    expect max.send(Server.trades.latest()).map(it => it.amount) == [8_600]
    expect ann.send(Server.trades.latest()).is_empty()
  })
}

// A scene starts at 3 in the morning, so this is 11 at night on Mar 2, and Mar 3 in UTC.
test "a notice keeps the market and the day of the decision, and follows a depot's name" {
  play(() => {
    co_op = CoOp()
    co_op.close_day()
    _ = co_op.ann.send(offer(co_op.biggar, 10, 200, market: 2))
    wait(20h)
    decide_about("ann", co_op.manager, :make(:mill))
    co_op.close_day()
    change_depot(co_op.manager, co_op.biggar, depot => depot.name = "Biggar East")
    expect notices_on(co_op.ann.open_tab("/")) == [
      "Your order was withdrawn from market 2 on Mar 2, 2027, because your role was changed.",
      "Offer of 10 t from Biggar East at $200.00 a ton",
    ]
  })
}

// The page doesn't offer this role, but the server takes it.
test "a trader who is sent back to wait finds their notice once they're let in again" {
  play(() => {
    CoOp { manager, max, .. } = CoOp()
    _ = max.send(bid(50, 250))
    decide_about("max", manager, :make(:waiting))
    expect max.open_tab("/").is_visible("You're on the list")
    decide_about("max", manager, :make(:mill))
    expect max.send(Server.notices.mine()).map(it => it.orders[0].tons) == [50]
  })
}

// ## A depot that's paused at the close

test "an offer at a paused depot trades but isn't carried, and its farmer is told" {
  is_still_paused = each(true, false)
  play(() => {
    co_op = CoOp()
    CoOp { manager, ann, max, rosetown, .. } = co_op
    _ = ann.send(offer(rosetown, 50, 190, until: march(10)))
    change_depot(manager, rosetown, depot => depot.is_taking_offers = false)
    _ = max.send(bid(20, 225))
    change_depot(manager, rosetown, depot => depot.is_taking_offers = not is_still_paused)
    co_op.close_day()
    expect ann.send(Server.prices.latest())?.price == 202.5
    expect ann.send(Server.trades.latest())[0].amount == 3_800

    change_depot(manager, rosetown, depot => depot.is_taking_offers = true)
    tab = ann.open_tab("/")
    if not is_still_paused {
      expect open_orders(ann).map(it => it.terms.tons) == [30] and notices_on(tab).is_empty()
      return
    }

    expect tab.is_visible("You have no offers in this market yet.")
    expect notices_on(tab) == [
      "These tons weren't carried over from market 1 on Mar 1, 2027, because the depot was paused.",
      "Offer of 30 t from Rosetown at $190.00 a ton, until Mar 10, 2027",
    ]
    expect tab.is_visible("The depot was paused, so 30 t lapsed instead of being carried.")
    expect tab.is_visible("Offer 30 t again")
    tab.click("Dismiss")
    expect notices_on(tab).is_empty()

    manager.send(close_today(2))
    expect open_orders(ann).is_empty()
  })
}

test "a close gives each farmer one notice, of only what would have been carried" {
  play(() => {
    CoOp { manager, ann, bo, max, biggar, rosetown } = CoOp()
    _ = ann.send(offer(biggar, 1, 300, until: march(1)))  // It expires.
    _ = ann.send(offer(biggar, 2, 300, until: march(2)))  // It ends at the close anyway.
    _ = ann.send(offer(biggar, 3, 300))
    _ = ann.send(offer(biggar, 4, 100, until: march(3)))  // It's filled.
    _ = ann.send(offer(biggar, 5, 300, until: march(3)))
    _ = ann.send(offer(rosetown, 6, 300, until: march(3)))
    _ = bo.send(offer(rosetown, 7, 300, until: march(3)))
    _ = max.send(bid(8, 200, until: march(3)))
    for id in [biggar, rosetown] {
      change_depot(manager, id, depot => depot.is_taking_offers = false)
    }

    wait(24h)
    manager.send(close_today(1))

    told = [ann, bo, max].map(trader => trader.send(Server.notices.mine()))
    expect told.map(own => own.map(it => it.orders.map(order => Int(order.tons))))
      == [[[5, 6]], [[7]], []]
    expect open_orders(max).map(it => it.terms.tons) == [4]
  })
}

// ## Races and faults

test "a notice lists just the orders and the changes that were accepted before the decision" {
  set_time_limit(5m)
  play(() => {
    (manager, (cy, _)) = (signed_in("manager"), invited("cy", :mill))
    _ = cy.send(bid(10, 200))
    resizing = resize(open_orders(cy)[0], 20)
    deciding = decision_about("cy", manager, :make(:farmer))
    replies = simulate(only: [], () => tasks.map_index(3, i => match i {
      0 => manager.post_call(deciding)
      1 => cy.post_call(resizing)
      else => cy.post_call(bid(30, 200))
    }))

    first: List<Tons> = [if replies[1].status() == 200 { 20 } else { 10 }]
    second: List<Tons> = if replies[2].status() == 200 { [30] } else { [] }
    told = cy.send(Server.notices.mine()).map(it => it.orders.map(order => order.tons).sorted())
    expect told == [first + second]
  })
}

test "a bid that races both the close and a decision is either traded or in a notice" {
  set_time_limit(5m)
  play(() => {
    (CoOp { manager, ann, biggar, .. }, (cy, _)) = (CoOp(), invited("cy", :mill))
    _ = ann.send(offer(biggar, 10, 200))
    _ = cy.send(bid(10, 220))
    steps = [close_today(1), decision_about("cy", manager, :make(:farmer))]
    replies = simulate(only: [], () => tasks.map(steps, step => manager.post_call(step)))

    expect replies.all(reply => reply.status() == 200)
    traded = cy.send(Server.trades.latest()).sum(it => it.filled)
    told = cy.send(Server.notices.mine()).sum(it => it.orders.sum(order => order.tons))
    expect (traded, told) is (10, 0) | (0, 10)
  })
}

test "whatever goes wrong during a decision, a bid is either still open or in one notice" {
  set_time_limit(5m)
  play(() => {
    (manager, (cy, _)) = (signed_in("manager"), invited("cy", :mill))
    _ = cy.send(bid(10, 220))
    deciding = decision_about("cy", manager, :make(:farmer))
    _ = simulate(() => manager.post_call(deciding))

    is_mill = cy.send(Server.account.my_role()) is :mill
    expect (open_orders(cy).size, cy.send(Server.notices.mine()).size)
      == if is_mill { (1, 0) } else { (0, 1) }
  })
}
