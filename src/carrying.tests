// Orders that stand from one market to the next.
import calls { Seen }
import test_tabs { css }
import server/scenarios { TestClient, kill, start, wait }
import ./account { signed_in }
import ./closing
import ./co_op {
  CoOp, bid, close_today, fills, march, offer, open_orders, race_the_close, table_rows,
}
import ./depots { change_depot }
import ./main { play }
import ./orders { redate, resize }
import ./people { Decision, decide_about }
import ./prices
import ./trades

with scenarios, test_tabs

// The tons left and the tons traded of each of a trader's open orders.
fn standing(trader: TestClient) -> List<(Int, Int)> {
  open_orders(trader).map(order => (Int(order.terms.tons), order.traded))
}

// It's March 2. Ann offered 100 t until `last_day`, and sold 30 t of them in market 1.
fn thirty_sold(last_day: Int) -> CoOp {
  co_op = CoOp()
  _ = co_op.ann.send(offer(co_op.biggar, 100, 200, until: march(last_day)))
  _ = co_op.max.send(bid(30, 225))
  co_op.close_day()
  co_op
}

test "an offer's unfilled tons are carried until its last day, and cross at each day's hauling" {
  play(() => {
    co_op = thirty_sold(last_day: 3)
    CoOp { manager, ann, max, biggar, .. } = co_op
    kill()
    start([])
    tab = ann.open_tab("/")
    expect table_rows(tab, "#open-orders") == [
      "Biggar | 70 t | $200.00 | $5.00 | $0.00 | $205.00 | Mar 3, 2027 | 30 t | Change Withdraw",
    ]
    expect tab.texts(css(".outcomes small")).last() == "70 t were carried into market 2."
    expect tab.count(css(".outcomes button")) == 0
    expect manager.send(Server.closing.desk()).offers == 1
    tab.close()  // A scene can't skip more than a day with a tab open.

    change_depot(manager, biggar, depot => depot.hauling = 8)
    _ = max.send(bid(50, 225, market: 2))
    co_op.close_day()
    expect standing(ann) == [(20, 80)]

    co_op.close_day()
    last_tab = ann.open_tab("/")
    expect last_tab.is_visible("You have no offers in this market yet.")
    expect last_tab.is_visible("That was its last day, so 20 t lapsed.")
    last_tab.click("Offer 20 t again")
    expect last_tab.value("Last day (optional)") == ""
    expect table_rows(ann.open_tab("/trades"), "#trades") == [
      "Mar 2, 2027 | Biggar | 50 t | $208.00 | $8.00 | $0.00 | $200.00 | $10,000.00",
      "Mar 1, 2027 | Biggar | 30 t | $205.00 | $5.00 | $0.00 | $200.00 | $6,000.00",
    ]
    expect ann.open_tab("/prices/1").is_visible("Sold 30 t of 100 t from Biggar for $6,000.00")
  })
}

test "a bid is carried through a day with no price" {
  play(() => {
    co_op = CoOp()
    CoOp { bo, max, rosetown, .. } = co_op
    _ = max.send(bid(60, 220, until: march(5)))
    co_op.close_day()
    expect max.send(Server.prices.latest()) is none and standing(max) == [(60, 0)]

    _ = bo.send(offer(rosetown, 60, 190, market: 2))
    co_op.close_day()
    expect max.send(Server.prices.latest())?.price == 211.25
    expect bo.send(Server.trades.latest())[0].amount == 11_925
    expect max.send(Server.trades.latest())[0].amount == 12_675
    expect standing(max).is_empty()
  })
}

test "a carried order keeps its place for an odd ton, unless even its last day is changed" {
  bos_last_day = each(5, 6)
  play(() => {
    co_op = CoOp()
    CoOp { ann, bo, max, biggar, .. } = co_op
    for farmer in [bo, ann] { _ = farmer.send(offer(biggar, 10, 200, until: march(5))) }
    _ = max.send(bid(4, 205))
    co_op.close_day()
    expect fills(bo) + fills(ann) == [2, 2]

    _ = bo.send(redate(open_orders(bo)[0], march(bos_last_day)))
    _ = max.send(bid(5, 205, market: 2))
    co_op.close_day()
    expect fills(bo) + fills(ann) == if bos_last_day == 5 { [3, 2] } else { [2, 3] }
  })
}

test "a new quantity sets the tons left, and leaves what was traded as it was" {
  play(() => {
    ann = thirty_sold(last_day: 10).ann
    first_market = ann.send(Server.trades.in_market(1))
    _ = ann.send(resize(open_orders(ann)[0], 25))
    _ = ann.send(redate(open_orders(ann)[0], none))
    expect standing(ann) == [(25, 30)]
    expect ann.send(Server.trades.in_market(1)) == first_market
  })
}

test "an offer that's moved from a paused depot is carried at its new one, with no notice" {
  play(() => {
    CoOp { manager, ann, max, biggar, .. } = CoOp()
    _ = ann.send(offer(biggar, 100, 200, until: march(5)))
    change_depot(manager, biggar, depot => depot.is_taking_offers = false)
    tab = ann.open_tab("/")
    tab.click("Change 100 t at $200.00")
    tab.type("From depot", "Rosetown")
    tab.click("Save")
    _ = max.send(bid(30, 225))
    manager.send(close_today(1))

    tab.reload()
    expect ann.send(Server.prices.latest())?.price == 212.5
    expect tab.is_visible("Sold 30 t of 100 t from Rosetown for $6,000.00")
    expect table_rows(tab, "#open-orders") == [
      "Rosetown | 70 t | $200.00 | $12.50 | $0.00 | $212.50 | Mar 5, 2027 | 30 t | Change Withdraw",
    ]
    expect tab.count(css(".notice")) == 0
    tab.click("Change 70 t at $200.00")
    expect tab.is_visible(
      "The quantity is what's left to trade, on top of the 30 t that this offer has traded."
    )
  })
}

test "a carried order doesn't stand for another's leftover, and a new one with a last day does" {
  play(() => {
    CoOp { manager, ann, biggar, .. } = CoOp()
    _ = ann.send(offer(biggar, 10, 200, until: march(5)))
    _ = ann.send(offer(biggar, 10, 200))
    manager.send(close_today(1))
    tab = ann.open_tab("/")
    expect standing(ann) == [(10, 0)] and tab.texts(css(".outcomes button")) == ["Offer 10 t again"]

    tab.click("Offer 10 t again")
    tab.type("Last day (optional)", "2027-03-09")
    tab.click("Place offer")
    expect standing(ann).size == 2 and tab.count(css(".outcomes button")) == 0
  })
}

test "a new offer starts at the depot that was last chosen, and not at a carried offer's" {
  play(() => {
    co_op = thirty_sold(last_day: 10)
    CoOp { ann, biggar, rosetown, .. } = co_op
    _ = ann.send(offer(rosetown, 10, 200, market: 2))
    for _ in 0..2 {
      co_op.close_day()
      expect ann.send(Server.orders.mine()).usual_depot_id == rosetown
    }

    _ = ann.send(resize(open_orders(ann)[0], 5))
    expect ann.send(Server.orders.mine()).usual_depot_id == biggar
  })
}

test "carried orders count toward a trader's 20" {
  play(() => {
    CoOp { manager, bo, biggar, .. } = CoOp()
    for _ in 0..20 { _ = bo.send(offer(biggar, 10, 200, until: march(5))) }
    manager.send(close_today(1))
    expect bo.send(offer(biggar, 10, 200, market: 2)) fails e
      and e.message.starts_with("You already have 20 orders")
  })
}

test "a carried order expires if the closes up to its last day are missed" {
  play(() => {
    co_op = thirty_sold(last_day: 2)
    wait(24h)
    _ = co_op.max.send(bid(70, 225, market: 2))
    co_op.close_day()
    expect fills(co_op.ann) == [0] and standing(co_op.ann).is_empty()
  })
}

// ## A change or a withdrawal that's too late for its market

const too_late = "Market 1 has closed, so its orders can't be added to or changed."

test "a withdrawal that's confirmed after the close is refused, and a manager's still ends the offer" {
  delay = each(0s, 5s)
  play(() => {
    CoOp { manager, ann, max, biggar, .. } = CoOp()
    _ = ann.send(offer(biggar, 100, 200, until: march(10)))
    _ = max.send(bid(30, 225))
    tab = ann.open_tab("/")
    tab.click("Withdraw 100 t at $200.00")
    manager.send(close_today(1))
    wait(delay)
    tab.click("Withdraw it")
    expect tab.has_text(css("body"), "{too_late} Of this order, 70 t still stand in market 2.")
    expect standing(ann) == [(70, 30)] and not tab.is_visible("Withdraw it")
    tab.close()

    for decision in [Decision.disable, Decision.enable] { decide_about("ann", manager, decision) }
    back = signed_in("ann").open_tab("/")
    expect back.texts(css(".notice li"))
      == ["Offer of 70 t from Biggar at $200.00 a ton, until Mar 10, 2027"]
    back.close()

    wait(24h)
    _ = max.send(bid(70, 225, market: 2))
    manager.send(close_today(2))
    expect fills(max) == [0]
  })
}

test "a change that's being typed at the close is refused, and can be made again in the next market" {
  play(() => {
    CoOp { manager, max, .. } = CoOp()
    _ = max.send(bid(1_500, 225, until: march(10)))
    tab = max.open_tab("/")
    tab.click("Change 1,500 t at $225.00")
    tab.type("Quantity in tons", "40")
    manager.send(close_today(1))
    wait(5s)
    tab.click("Save")
    expect tab.has_text(css("dialog"), "{too_late} Of this order, 1,500 t still stand in market 2.")
    expect standing(max) == [(1_500, 0)]

    for step in ["Cancel", "Change 1,500 t at $225.00"] { tab.click(step) }
    tab.type("Quantity in tons", "40")
    tab.click("Save")
    expect standing(max) == [(40, 0)]
    for step in ["Withdraw 40 t at $225.00", "Withdraw it"] { tab.click(step) }
    expect standing(max).is_empty()
  })
}

test "a late refusal says what stands now, and only to the order's trader" {
  play(() => {
    co_op = CoOp()
    CoOp { ann, bo, max, biggar, .. } = co_op
    _ = ann.send(offer(biggar, 31, 200, until: march(3)))
    stale = open_orders(ann)[0]
    co_op.close_day()
    _ = max.send(bid(30, 225, market: 2))
    co_op.close_day()
    expect ann.send(resize(stale, 5)) fails e
      and e.message == "{too_late} Of this order, 1 t still stands in market 3."
    expect bo.send(resize(stale, 5)) fails e and e.message == too_late
    expect bo.send(Server.orders.withdraw(Seen.of(stale))) fails e and e.message == too_late

    wait(24h)
    expect ann.send(resize(stale, 5)) fails e
      and e.message == "{too_late} This order has expired, with 1 t left in market 3."
    ann.send(Server.orders.withdraw(Seen.of(open_orders(ann)[0])))
    expect ann.send(resize(stale, 5)) fails e
      and e.message == "{too_late} None of this order still stands."
  })
}

test "a withdrawal or a change that races the close either counts, or leaves the rest standing" {
  set_time_limit(5m)
  is_withdrawing = each(true, false)
  play(() => {
    CoOp { manager, ann, max, biggar, .. } = CoOp()
    _ = ann.send(offer(biggar, 100, 200, until: march(10)))
    _ = max.send(bid(30, 225))
    order = open_orders(ann)[0]
    call = if is_withdrawing {
      ann.new_call(Server.orders.withdraw(Seen.of(order)))
    } else {
      ann.new_call(resize(order, 50))
    }

    reply = race_the_close(manager, () => call.send())
    if reply.status() != 200 {
      expect reply.contains("70 t still stand in market 2") and standing(ann) == [(70, 30)]
    } else if is_withdrawing {
      expect standing(ann).is_empty() and fills(max) == [0]
    } else {
      expect standing(ann) == [(20, 30)]
    }
  })
}
