import tasks
import server/scenarios { TestClient, anonymous, kill, set_disk_fault, start, wait }
import ./account { joined, signed_in }
import ./closing
import ./co_op { CoOp, bid, close_today, march, offer, open_orders, order_as }
import ./depots { add_depot, change_depot }
import ./main { play }
import ./people { Decision, decide_about, decision_about, invited, refusal_after }
import ./roles { Role }

with scenarios

pub fn resize(order: OwnOrder, tons: Tons) -> calls.ExportCall<Terms> {
  Server.orders.change(order.market, order.id, Edit.of(order.terms, Terms { ..order.terms, tons }))
}

pub fn redate(order: OwnOrder, last_day: time.Date?) -> calls.ExportCall<Terms> {
  edited = Edit.of(order.terms, Terms { ..order.terms, last_day })
  Server.orders.change(order.market, order.id, edited)
}

test "only farmers offer, and only mills bid" {
  play(() => {
    CoOp { manager, ann, max, biggar, .. } = CoOp()
    expect max.send(offer(biggar, 10, 200)) fails e
      and e.message == "Only a farmer can offer wheat from a depot."
    expect ann.send(bid(10, 200)) fails e
      and e.message == "Only a mill can bid. An offer needs a depot."
    newcomer = joined("cy")
    for order in [offer(biggar, 10, 200), bid(10, 200)] {
      expect manager.send(order) fails e and e.message == "A manager can't trade."
      expect newcomer.send(order) fails e and e.kind is :forbidden
      expect anonymous().send(order) fails e and e.kind is :signed_out
    }
  })
}

test "nobody else can see, change or withdraw an order" {
  play(() => {
    CoOp { manager, ann, bo, max, biggar, .. } = CoOp()
    _ = ann.send(offer(biggar, 10, 200))
    order = open_orders(ann)[0]
    for other in [bo, max, manager] {
      expect open_orders(other).is_empty()
      expect other.send(resize(order, 5)) fails e and e.kind is :not_found | :forbidden
      expect other.send(Server.orders.withdraw(Seen.of(order))) fails e and e.kind is :not_found
    }

    expect open_orders(ann) == [order]
  })
}

test "an order isn't changed or withdrawn from a screen that's out of date" {
  play(() => {
    CoOp { max, .. } = CoOp()
    _ = max.send(bid(10, 200))
    stale = open_orders(max)[0]
    _ = max.send(resize(stale, 20))
    expect max.send(resize(stale, 30)) fails e and e.code == "changed_elsewhere"
    expect max.send(Server.orders.withdraw(Seen.of(stale))) fails e
      and e.code == "changed_elsewhere"
    max.send(Server.orders.withdraw(Seen.of(open_orders(max)[0])))
    expect open_orders(max).is_empty()
  })
}

test "a paused depot keeps its offers, but takes no more wheat" {
  play(() => {
    CoOp { manager, ann, biggar, .. } = CoOp()
    _ = ann.send(offer(biggar, 10, 200))
    change_depot(manager, biggar, depot => depot.is_taking_offers = false)
    expect ann.send(offer(biggar, 10, 200)) fails e and e.message.starts_with("Biggar isn't taking")
    expect ann.send(resize(open_orders(ann)[0], 20)) fails e
      and e.message.starts_with("Biggar isn't taking")
    expect ann.send(redate(open_orders(ann)[0], march(5))) fails e
      and e.message.starts_with("Biggar isn't taking")
    expect ann.send(offer("nowhere", 10, 200)) fails e and e.message == "There's no such depot."
  })
}

test "a trader has at most 20 orders, and none in a market that hasn't opened" {
  play(() => {
    CoOp { ann, max, biggar, .. } = CoOp()
    expect max.send(bid(1, 200, market: 2)) fails e
      and e.message == "That market hasn't opened yet."
    for _ in 0..20 { _ = max.send(bid(1, 200)) }
    expect max.send(bid(1, 200)) fails e and e.message.starts_with("You already have 20 orders")
    _ = ann.send(offer(biggar, 1, 200))
  })
}

// The days from February 28 to April 2 that a new bid can have as its last, which a change to an
// open one has to agree with.
fn accepted_last_days(mill: TestClient, market: Int) -> List<Int> {
  [0, 1, 2, 3, 31, 32, 33].filter(day => {
    _ = mill.send(bid(1, 200, market: market))
    order = open_orders(mill).first_where(it => it.terms.last_day is none) else never
    changed = mill.post_call(redate(order, march(day)))
    expect mill.post_call(bid(1, 200, market: market, until: march(day))).status()
      == changed.status()
    for open in open_orders(mill) { mill.send(Server.orders.withdraw(Seen.of(open))) }
    changed.status() == 200
  })
}

// A scene starts at 3 in the morning, so 20 hours later it's still March 1, but not in UTC.
test "a last day runs from when the open market can close to 30 days after today" {
  play(() => {
    CoOp { manager, max, .. } = CoOp()
    wait(20h)
    expect accepted_last_days(max, 1) == [1, 2, 3, 31]
    manager.send(close_today(1))
    expect accepted_last_days(max, 2) == [2, 3, 31]
    wait(1h)
    expect accepted_last_days(max, 2) == [2, 3, 31, 32]
    wait(24h)
    expect accepted_last_days(max, 2) == [3, 31, 32, 33]
  })
}

test "an order is placed once, even if it's sent again after the server is killed" {
  play(() => {
    CoOp { max, .. } = CoOp()
    same_call = max.with_header("idempotency-key", "first-bid")
    id = same_call.send(bid(10, 200))
    kill()
    start([])
    expect same_call.send(bid(10, 200)) == id and open_orders(max).size == 1
  })
}

test "disabling a trader or changing their role withdraws their orders, and nobody else's" {
  play(() => {
    CoOp { manager, ann, biggar, .. } = CoOp()
    (cy, _) = invited("cy")
    _ = ann.send(offer(biggar, 10, 200))
    _ = cy.send(offer(biggar, 10, 200))
    decide_about("cy", manager, :make(:farmer))
    expect open_orders(cy).size == 1
    decide_about("cy", manager, :make(:mill))
    expect open_orders(cy).is_empty()

    _ = cy.send(bid(10, 200))
    for decision in [Decision.disable, Decision.enable] { decide_about("cy", manager, decision) }
    expect open_orders(account.signed_in("cy")).is_empty() and open_orders(ann).size == 1
  })
}

// An invitation sets a role too, and doesn't withdraw anything.
test "inviting a trader again can't give them another role" {
  play(() => {
    CoOp { manager, ann, .. } = CoOp()
    expect manager.send(Server.people.invite("Ann", "ann@example.com", :manager)) fails e
      and e.code == "taken"
    expect ann.send(Server.account.my_role()) is :farmer
  })
}

// ## Orders that are on their way while a manager changes their trader's account

// Each decision that ends someone's trading in this role.
fn decisions_against(role: Role) -> List<Decision> {
  [Decision.disable] + Role.all.filter(other => other != role).map(other => Decision.make(other))
}

fn orders_in(manager: TestClient) -> Int {
  desk = manager.send(Server.closing.desk())
  desk.offers + desk.bids
}

// The request is signed in when its headers come, which is before the decision.
test "an order that's slow to arrive is refused if its trader is disabled or given another role meanwhile" {
  set_time_limit(2m)
  role = each(Role.farmer, Role.mill)
  decision = each(decisions_against(role))
  play(() => {
    (manager, (cy, _)) = (signed_in("manager"), invited("cy", role))
    order = order_as(role, add_depot(manager, "Biggar", 5))
    (reply, _) = tasks.all(
      () => cy.with_slow_body(2s).post_call(order),
      () => {
        wait(1s)
        decide_about("cy", manager, decision)
      },
    )

    expect reply.status() == refusal_after(decision) and orders_in(manager) == 0
  })
}

test "no order outlasts a race with its trader being disabled or given another role" {
  set_time_limit(5m)
  role = each(Role.farmer, Role.mill)
  decision = each(decisions_against(role))
  play(() => {
    (manager, (cy, _)) = (signed_in("manager"), invited("cy", role))
    order = order_as(role, add_depot(manager, "Biggar", 5))
    _ = cy.send(order)
    resizing = resize(open_orders(cy)[0], 20)
    deciding = decision_about("cy", manager, decision)
    replies = simulate(only: [], () => tasks.map_index(3, i => match i {
      0 => manager.post_call(deciding)
      1 => cy.post_call(order)
      else => cy.post_call(resizing)
    }))

    expect replies[0].status() == 200 and orders_in(manager) == 0
    for reply in replies[1..] { expect [200, refusal_after(decision)].has(reply.status()) }
  })
}
