// The tests in access.tests let a `:shared` route send anything. Each of these plays a scene twice,
// changing only a secret, and fails if any route then sends an outsider something different.
import calls { Seen }
import server/scenarios { Reply, TestClient, anonymous, wait }
import server/two_worlds
import ../share/amounts { Limit, Side, Tons }
import ./account { signed_in }
import ./co_op { CoOp, bid, close_today, march, offer }
import ./depots { add_depot, change_depot }
import ./main { play }
import ./notices
import ./orders { OwnOrder, Terms, resize }
import ./people { decide_about, invited }
import ./prices
import ./settlement
import ./trades

with scenarios

fn new_trader(name: Str, side: Side) -> TestClient {
  invited(name, if side is :offer { :farmer } else { :mill }).0
}

// A bid leaves out the depot.
fn terms_for(side: Side, depot_id: Str, tons: Tons, limit: Limit) -> Terms {
  Terms { depot_id: if side is :offer { some(Text(depot_id)) } else { none }, tons, limit }
}

fn place(trader: TestClient, terms: Terms, market: Int = 1) -> Reply {
  trader.post_call(Server.orders.place(market, terms))
}

// Has each outsider try to change and withdraw the order that was `placed`, as if they'd learned
// its id. `guess` is right in the first world only.
fn pry(outsiders: [TestClient], placed: Reply, guess: Terms, market: Int = 1) {
  order = OwnOrder { id: placed.text_at(""), market, terms: guess }
  for outsider in outsiders {
    _ = outsider.post_call(resize(order, guess.tons))
    _ = outsider.post_call(resize(order, 1))
    _ = outsider.post_call(Server.orders.withdraw(Seen.of(order)))
  }
}

test "only a manager can tell what a member's email address is" {
  set_time_limit(5m)
  two_worlds.run(play, worlds => {
    (manager, (bo, _)) = (signed_in("manager"), invited("bo"))
    _ = worlds.secretly_either(
      owner: manager,
      outsiders: [bo, anonymous()],
      () => manager.post_call(Server.people.invite("Ann", "ann@example.com", :farmer)),
      () => manager.post_call(Server.people.invite("Ann", "amy@example.com", :farmer)),
    )

    // two_worlds can't make up the date that a close takes.
    for outsider in [bo, anonymous()] { _ = outsider.post_call(close_today(1)) }
  })
}

test "no trader can tell whether another has an order" {
  set_time_limit(5m)
  side = each(Side.all)
  two_worlds.run(play, worlds => {
    CoOp { bo, max, biggar, .. } = CoOp()
    (owner, outsiders) = (new_trader("cy", side), [bo, max, anonymous()])
    terms = terms_for(side, biggar, 10, 200)
    placed = worlds.secretly(owner: owner, outsiders: outsiders, () => place(owner, terms))
    _ = bo.send(offer(biggar, 10, 200))
    _ = max.send(bid(10, 220))
    pry(outsiders, placed, terms)
  })
}

test "a manager can't tell what's in an open order" {
  set_time_limit(5m)
  side = each(Side.all)
  two_worlds.run(play, worlds => {
    CoOp { manager, biggar, rosetown, .. } = CoOp()
    (owner, terms) = (new_trader("cy", side), terms_for(side, biggar, 10, 200))

    // With today's close used up, the manager can't trade the order to find out.
    manager.send(close_today(1))
    placed = worlds.secretly_either(
      owner: owner,
      outsiders: [manager],
      () => place(owner, terms, market: 2),
      () => place(owner, terms_for(side, rosetown, 75, 310), market: 2),
    )
    pry([manager], placed, terms, market: 2)
  })
}

// Has each outsider try to dismiss the owner's notice, as if they'd learned its id.
fn pry_at_notice(outsiders: [TestClient], shown_to_owner: Reply) {
  for outsider in outsiders {
    _ = outsider.post_call(Server.notices.dismiss(shown_to_owner.text_at("0.id")))
  }
}

test "nobody else can tell what's in a notice, not even the manager who caused it" {
  set_time_limit(5m)
  two_worlds.run(play, worlds => {
    CoOp { manager, ann, bo, max, .. } = CoOp()
    placed = worlds.secretly_either(
      owner: max,
      outsiders: [manager, ann, bo],
      () => max.post_call(bid(50, 250)),
      () => max.post_call(bid(20, 210)),
    )
    decide_about("max", manager, :make(:manager))
    pry([manager, ann, bo], placed, terms_for(:bid, "", 50, 250))
    pry_at_notice([manager, ann, bo], max.post_call(Server.notices.mine()))
    manager.send(close_today(1))
    expect max.send(Server.notices.mine()).size == 1
  })
}

test "nobody else can tell whether a notice has been dismissed" {
  set_time_limit(5m)
  two_worlds.run(play, worlds => {
    CoOp { manager, bo, max, .. } = CoOp()
    placed = max.post_call(bid(50, 250))
    decide_about("max", manager, :make(:farmer))
    shown = max.post_call(Server.notices.mine())
    _ = worlds.secretly(owner: max, outsiders: [manager, bo], () => {
      max.post_call(Server.notices.dismiss(shown.text_at("0.id")))
    })

    pry([manager, bo], placed, terms_for(:bid, "", 50, 250))
    pry_at_notice([manager, bo], shown)
    manager.send(close_today(1))
  })
}

// A new depot's id comes from the same source as a notice's, and every member sees it.
test "no trader can tell whether another was given a notice" {
  set_time_limit(5m)
  two_worlds.run(play, worlds => {
    CoOp { manager, bo, max, .. } = CoOp()
    placed = worlds.secretly(owner: max, outsiders: [bo], () => max.post_call(bid(50, 250)))
    decide_about("max", manager, :make(:farmer))
    _ = add_depot(manager, "Kindersley", 9)
    pry([bo], placed, terms_for(:bid, "", 50, 250))
    _ = bo.post_call(close_today(1))
  })
}

test "an order that didn't trade or set the price stays secret after the close" {
  set_time_limit(5m)
  side = each(Side.all)
  two_worlds.run(play, worlds => {
    CoOp { manager, bo, max, biggar, rosetown, .. } = CoOp()
    (owner, outsiders) = (new_trader("cy", side), [manager, bo, max])
    hopeless_limit: Limit = if side is :offer { 300 } else { 100 }
    terms = terms_for(side, biggar, 10, hopeless_limit)
    placed = worlds.secretly_either(
      owner: owner,
      outsiders: outsiders,
      () => place(owner, terms),
      () => place(owner, terms_for(side, rosetown, 75, hopeless_limit + 10)),
    )
    _ = bo.send(offer(biggar, 10, 200))
    _ = max.send(bid(10, 220))
    pry(outsiders, placed, terms)
    manager.send(close_today(1))
    pry(outsiders, placed, terms)
  })
}

// Bo and Max hold the price at $220, and the secret order beats it in both worlds.
test "nobody can read the limit of an order that traded without setting the price" {
  set_time_limit(5m)
  side = each(Side.all)
  two_worlds.run(play, worlds => {
    CoOp { manager, bo, max, biggar, .. } = CoOp()
    (owner, outsiders) = (new_trader("cy", side), [manager, bo, max])
    keen_limit: Limit = if side is :offer { 150 } else { 300 }
    terms = terms_for(side, biggar, 10, keen_limit)
    placed = worlds.secretly_either(
      owner: owner,
      outsiders: outsiders,
      () => place(owner, terms),
      () => place(owner, Terms { ..terms, limit: keen_limit + 10 }),
    )
    _ = bo.send(offer(biggar, 50, 215))
    _ = max.send(bid(50, 220))
    pry(outsiders, placed, terms)
    manager.send(close_today(1))
    pry(outsiders, placed, terms)
    expect owner.send(Server.trades.latest())[0].filled == 10
  })
}

// In one world Cy trades 30 t. In the other Di does, in two orders, and from another depot if
// they're offers. All their limits come to $220 at the terminal.
test "a trader can't tell who was on the other side, from where, or in how many orders" {
  set_time_limit(5m)
  side = each(Side.all)
  two_worlds.run(play, worlds => {
    CoOp { manager, bo, max, biggar, rosetown, .. } = CoOp()
    (cy, di) = (new_trader("cy", side), new_trader("di", side))
    terms = terms_for(side, biggar, 30, if side is :offer { 215 } else { 220 })
    half = terms_for(side, rosetown, 15, if side is :offer { 207.5 } else { 220 })
    placed = worlds.secretly_either(
      owner: cy,
      outsiders: [bo, max],
      () => place(cy, terms),
      () => {
        _ = place(di, half)
        place(di, half)
      },
    )
    _ = bo.send(offer(biggar, if side is :offer { 10 } else { 40 }, 200))
    _ = max.send(bid(if side is :offer { 40 } else { 10 }, 240))
    pry([bo, max], placed, terms)
    manager.send(close_today(1))
    pry([bo, max], placed, terms)
    expect bo.send(Server.prices.latest())?.tons == 40
  })
}

// Cy's guess at the lapsed bid is right in both worlds, and Max has entered it again in the first.
test "nobody else can tell whether lapsed tons have been entered again" {
  set_time_limit(5m)
  two_worlds.run(play, worlds => {
    CoOp { manager, max, .. } = CoOp()
    (cy, terms) = (new_trader("cy", :bid), terms_for(:bid, "", 10, 200))
    lapsed = place(max, terms).text_at("")
    _ = place(cy, terms)
    manager.send(close_today(1))
    again = Server.orders.place(2, terms, stands_for: lapsed)
    placed = worlds.secretly_either(
      owner: max,
      outsiders: [manager, cy],
      () => max.post_call(again),
      () => place(max, terms, market: 2),
    )
    for outsider in [manager, cy] { _ = outsider.post_call(again) }
    pry([manager, cy], placed, terms, market: 2)
  })
}

// ## Orders that stand

test "nobody else can tell an order's last day or its tons left" {
  set_time_limit(5m)
  two_worlds.run(play, worlds => {
    CoOp { manager, ann, bo, max, biggar, .. } = CoOp()
    (outsiders, terms) = ([manager, bo, max], terms_for(:offer, biggar, 100, 200))
    placed = worlds.secretly_either(
      owner: ann,
      outsiders: outsiders,
      () => place(ann, Terms { ..terms, last_day: march(10) }),
      () => place(ann, Terms { ..terms, tons: 80, last_day: march(20) }),
    )
    for market in 1..=2 {
      if market == 2 { wait(24h) }
      _ = max.send(bid(30, 225, market: market))
      manager.send(close_today(market))
      day = bo.send(Server.prices.closed_market(market)).day
      expect day.tons == 30 and day.price == 205
      for tried in market..=market + 1 {
        pry(outsiders, placed, Terms { ..terms, last_day: march(10) }, market: tried)
      }
    }
  })
}

test "nobody else can tell whether two days' trades came from one order or from two" {
  set_time_limit(5m)
  two_worlds.run(play, worlds => {
    CoOp { manager, ann, bo, max, biggar, .. } = CoOp()
    _ = max.send(bid(30, 205))

    // The manager's counts would tell for as long as the second order isn't in.
    first = worlds.secretly_either(
      owner: ann,
      outsiders: [manager, bo, max],
      () => {
        placed = ann.post_call(offer(biggar, 60, 200, until: march(2)))
        manager.send(close_today(1))
        placed
      },
      () => {
        _ = ann.send(offer(biggar, 30, 200))
        manager.send(close_today(1))
        ann.post_call(offer(biggar, 30, 200, market: 2))
      },
    )
    wait(24h)
    guess = Terms { ..terms_for(:offer, biggar, 30, 200), last_day: march(2) }
    for market in 1..=2 { pry([manager, bo, max], first, guess, market: market) }
    _ = max.send(bid(30, 205, market: 2))
    manager.send(close_today(2))
    for market in 1..=2 {
      expect manager.send(Server.settlement.lines(market)).map(it => it.tons) == [30, 30]
    }
  })
}

// Bo gets a notice at that close in both worlds, and sees its id. Ann's ten other offers make the
// close come to her before him.
test "nobody else can tell whether a pause stopped an offer from being carried" {
  set_time_limit(5m)
  two_worlds.run(play, worlds => {
    CoOp { manager, ann, bo, max, biggar, .. } = CoOp()
    for _ in 0..10 { _ = ann.send(offer(biggar, 1, 200)) }
    terms = terms_for(:offer, biggar, 10, 200)
    placed = worlds.secretly_either(
      owner: ann,
      outsiders: [manager, bo, max],
      () => place(ann, Terms { ..terms, last_day: march(5) }),
      () => place(ann, terms),
    )
    _ = bo.send(offer(biggar, 10, 200, until: march(5)))
    pry([manager, bo, max], placed, terms)
    change_depot(manager, biggar, depot => depot.is_taking_offers = false)
    manager.send(close_today(1))
    _ = add_depot(manager, "Kindersley", 9)
    expect bo.send(Server.notices.mine()).size == 1
    pry([manager, bo, max], placed, terms)
  })
}
