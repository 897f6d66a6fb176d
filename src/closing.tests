import tasks
import test_tabs { css }
import server/scenarios { anonymous, becomes_true, kill, start, wait }
import ./co_op { CoOp, bid, close_today, offer, open_orders, race_the_close, table_rows }
import ./main { play }
import ./orders { resize }
import ./people { invited }
import ./prices
import ./settlement
import ./trades
import ./account

with scenarios

test "only a manager can close the market, or learn how many orders are in" {
  play(() => {
    CoOp { manager, ann, max, .. } = CoOp()
    for other in [ann, max] {
      expect other.send(close_today(1)) fails e and e.kind is :forbidden
      expect other.send(Server.closing.desk()) fails e and e.kind is :forbidden
    }

    expect anonymous().send(close_today(1)) fails e and e.kind is :signed_out
    expect manager.send(Server.closing.desk()).market == 1
  })
}

test "after the close no order can be placed, changed or withdrawn, even after a restart" {
  play(() => {
    CoOp { manager, ann, max, biggar, .. } = CoOp()
    _ = ann.send(offer(biggar, 10, 200))
    order = open_orders(ann)[0]
    manager.send(close_today(1))
    kill()
    start([])

    refusal = "Market 1 has closed, so its orders can't be added to or changed."
    expect max.send(bid(10, 220)) fails e and e.message == refusal
    expect ann.send(resize(order, 5)) fails e and e.message == refusal
    expect ann.send(Server.orders.withdraw(calls.Seen.of(order))) fails e and e.message == refusal
    expect ann.send(resize(orders.OwnOrder { ..order, market: 2 }, 5)) fails e
      and e.kind is :not_found
    expect open_orders(ann).is_empty()
    _ = max.send(bid(10, 220, market: 2))
  })
}

// A scene starts at 3 in the morning in Saskatchewan, which is 9 in UTC.
test "the market closes once a day, and the day ends at midnight on the prairie" {
  play(() => {
    manager = CoOp().manager
    manager.send(close_today(1))
    wait(20h + 50m)
    expect manager.send(close_today(2)) fails e and e.message.contains("already closed today")
    wait(10m)
    expect manager.send(close_today(1)) fails e and e.message == "Market 1 has already been closed."
    expect manager.send(close_today(3)) fails e and e.message == "That market hasn't opened yet."
    manager.send(close_today(2))
  })
}

test "an order that races the close either trades or is refused, and one manager's close wins" {
  set_time_limit(5m)
  play(() => {
    CoOp { manager, ann, bo, max, biggar, .. } = CoOp()
    (deputy, _) = invited("deputy", :manager)
    _ = max.send(bid(100, 220))
    _ = bo.send(offer(biggar, 7, 200))
    withdrawal = Server.orders.withdraw(calls.Seen.of(open_orders(bo)[0]))
    simulate(only: [], () => {
      replies = tasks.map_index(4, i => match i {
        0 => ann.post_call(offer(biggar, 10, 200))
        1 => bo.post_call(withdrawal)
        2 => manager.post_call(close_today(1))
        else => deputy.post_call(close_today(1))
      })

      [was_placed, was_withdrawn, manager_won, deputy_won] =
        replies.map(it => it.status() < 300) else never
      expect manager_won != deputy_won and manager.send(Server.closing.desk()).market == 2
      tons = (if was_placed { 10 } else { 0 }) + (if was_withdrawn { 0 } else { 7 })
      expect max.send(Server.trades.latest())[0].filled == tons
      expect open_orders(ann).is_empty()
    })
  })
}

test "a change that races the close either counts or is refused" {
  set_time_limit(5m)
  play(() => {
    CoOp { manager, ann, max, biggar, .. } = CoOp()
    _ = max.send(bid(100, 220))
    _ = ann.send(offer(biggar, 10, 200))
    resizing = resize(open_orders(ann)[0], 30)
    reply = race_the_close(manager, () => ann.post_call(resizing))
    was_changed = reply.status() == 200
    expect was_changed or reply.contains("Market 1 has closed")
    outcome = copy ann.send(Server.trades.latest())[0]
    expect outcome.filled == outcome.terms.tons == (if was_changed { 30 } else { 10 })
  })
}

test "a close is saved whole and once, even if the server crashes or its disk fails" {
  set_time_limit(5m)
  play(() => {
    CoOp { manager, ann, max, biggar, .. } = CoOp()
    _ = ann.send(offer(biggar, 10, 200))
    _ = max.send(bid(10, 215))
    same_call = manager.with_header("idempotency-key", "first-close")
    _ = simulate(() => same_call.post_call(close_today(1)))
    same_call.send(close_today(1))
    expect manager.send(Server.prices.history(:ever, none)).days.size == 1
    expect manager.send(Server.settlement.lines(1)).map(it => it.amount) == [2_100, 2_050]
  })
}

// ## Through the page

test "the manager sees how many orders are in, closes, and is shown the result" with test_tabs {
  play(() => {
    CoOp { manager, ann, bo, max, biggar, rosetown } = CoOp()
    office = manager.open_tab("/")
    _ = ann.send(offer(rosetown, 100, 200))
    _ = bo.send(offer(biggar, 50, 240))
    _ = max.send(bid(80, 230))
    expect becomes_true(5s, () => office.is_visible("In market 1: 2 offers and 1 bid"))
    wait(1s)
    for step in ["Close the market", "Keep it open", "Close the market", "Close it"] {
      office.click(step)
    }

    expect office.is_visible("Monday, March 1, 2027")
    expect office.texts(css("#day-stats dd")) == ["$212.50", "", "80 t", "$17,000.00"]
    expect table_rows(office, "#depot-prices")
      == ["Biggar | $5.00 | $207.50", "Rosetown | $12.50 | $200.00"]
    office.click("Market")
    expect office.is_visible("In market 2: 0 offers and 0 bids")
      and office.is_disabled("Close the market")
  })
}

test "the close's question says whether anything can trade, by the counts when it's asked"
    with test_tabs {
  play(() => {
    CoOp { manager, ann, max, biggar, .. } = CoOp()
    _ = ann.send(offer(biggar, 100, 200))
    office = manager.open_tab("/")
    office.click("Close the market")
    expect office.is_visible(
      "It has 1 offer and 0 bids, so nothing can trade. You can't reopen it, or close another today."
    )

    office.click("Keep it open")
    _ = max.send(bid(100, 225))
    expect becomes_true(5s, () => office.is_visible("In market 1: 1 offer and 1 bid"))
    wait(1s)
    office.click("Close the market")
    expect office.has_text(css("dialog"), "It has 1 offer and 1 bid, and its trades will be final.")
  })
}

test "a bid that's being typed at the close is refused, and not moved to the next market"
    with test_tabs {
  play(() => {
    CoOp { manager, max, .. } = CoOp()
    tab = max.open_tab("/")
    tab.click("Bid for wheat")
    tab.type("Quantity in tons", "10")
    tab.type("Most you'd pay, at the terminal", "220")
    manager.send(close_today(1))
    wait(2s)
    tab.click("Place bid")
    expect tab.has_text(css("dialog"), "Market 1 has closed") and open_orders(max).is_empty()
    expect max.open_tab("/prices/1").is_visible("No bid met an offer, so this market has no price.")
    expect max.open_tab("/prices/2").is_visible("That market hasn't closed.")
  })
}

test "a question that was left open overnight can't close the next market" with test_tabs {
  play(() => {
    wait(20h + 55m)
    (manager, (deputy, _)) = (account.signed_in("manager"), invited("deputy", :manager))
    wait(4m)
    office = manager.open_tab("/")
    office.click("Close the market")
    deputy.send(close_today(1))
    wait(70s)
    expect manager.send(Server.closing.desk()).may_close
    office.click("Close it")
    expect office.has_text(css("body"), "Market 1 has already been closed.")
    expect manager.send(Server.closing.desk()).market == 2
  })
}

test "a close that's confirmed after midnight doesn't use up the new day's" with test_tabs {
  play(() => {
    wait(20h + 58m)
    manager = account.signed_in("manager")
    office = manager.open_tab("/")
    office.click("Close the market")
    expect office.is_visible("Close market 1 for Mar 1, 2027?")
    wait(3m)
    office.click("Close it")
    expect manager.send(Server.closing.desk()).market == 1
    expect office.has_text(css("body"), "The date has changed, so the market is still open.")

    office.click("Close the market")
    expect office.is_visible("Close market 1 for Mar 2, 2027?")
    office.click("Close it")
    expect office.is_visible("Tuesday, March 2, 2027")
  })
}
