// Orders whose last day passes while nobody closes the market.
import calls { Seen }
import test_tabs { css }
import server/scenarios { TestClient, wait }
import ./closing
import ./co_op { CoOp, bid, cells, close_today, march, offer, open_orders }
import ./fees { set_fee }
import ./main { play }
import ./orders { redate, resize }
import ./prices
import ./trades
import ./widths { at_every_width }

with scenarios, test_tabs

// It's March 3, and market 1 is still open. Ann's offer was until March 2.
fn two_missed_closes() -> CoOp {
  co_op = CoOp()
  _ = co_op.ann.send(offer(co_op.biggar, 10, 180, until: march(2)))
  _ = co_op.bo.send(offer(co_op.biggar, 10, 200))
  _ = co_op.max.send(bid(20, 225))
  wait(48h)
  co_op
}

fn counts(manager: TestClient) -> (Int, Int) {
  desk = manager.send(Server.closing.desk())
  (desk.offers, desk.bids)
}

test "an expired offer is marked, takes no part in the close, and its outcome says why" {
  play(() => {
    CoOp { manager, ann, bo, .. } = two_missed_closes()
    tab = ann.open_tab("/")
    expect cells(tab, "#open-orders").has("Mar 2, 2027 Expired")
    expect manager.open_tab("/").is_visible("In market 1: 1 offer and 1 bid")

    manager.send(close_today(1))
    day = bo.send(Server.prices.closed_market(1)).day
    expect day.tons == 10 and day.price == 225
    expect bo.send(Server.trades.latest())[0].amount == 2_200

    tab.reload()
    expect tab.texts(css(".outcomes small"))
      == ["Your offer had expired, so it took no part in this close. Its last day was Mar 2, 2027."]
    expect tab.is_visible("You have no offers in this market yet.")
    expect tab.is_visible("Offer 10 t again")
  })
}

test "moving or clearing an expired offer's last day revives it, and no other change does" {
  last_day = each(some(march(3)), none)
  play(() => {
    CoOp { manager, ann, bo, .. } = two_missed_closes()
    expired = open_orders(ann)[0]
    expect ann.send(resize(expired, 5)) fails e and e.message.starts_with("This market can't close")
    _ = ann.send(redate(expired, last_day))
    expect counts(manager) == (2, 1) and not ann.open_tab("/").is_visible("Expired")

    manager.send(close_today(1))
    day = bo.send(Server.prices.closed_market(1)).day
    expect day.tons == 20 and day.price == 215
    for farmer in [ann, bo] {
      expect farmer.send(Server.trades.latest())[0].amount == 2_100
    }
  })
}

// A scene starts at 3 in the morning in Saskatchewan.
test "an order expires at midnight on the prairie, and is one of the 20 until it's withdrawn" {
  play(() => {
    CoOp { manager, ann, max, biggar, .. } = CoOp()
    _ = ann.send(offer(biggar, 10, 200, until: march(2)))
    for _ in 0..20 { _ = max.send(bid(1, 200, until: march(1))) }
    wait(20h + 58m)
    expect counts(manager) == (1, 20)
    wait(2m)
    expect counts(manager) == (1, 0)

    expect max.send(bid(1, 200)) fails e and e.message.starts_with("You already have 20 orders")
    max.send(Server.orders.withdraw(Seen.of(open_orders(max)[0])))
    _ = max.send(bid(1, 200))
    expect counts(manager) == (1, 1)

    // What expired in a closed market isn't taken off the next one's counts.
    manager.send(close_today(1))
    expect counts(manager) == (0, 0)
  })
}

test "a page that's left open overnight marks an order that has expired" {
  play(() => {
    max = CoOp().max
    _ = max.send(bid(10, 200, until: march(1)))
    wait(20h + 58m)
    tab = max.open_tab("/")
    expect not tab.is_visible("Expired")
    wait(4m)
    expect tab.is_visible("Expired")
  })
}

test "at any width, the open list shows all of a carried order that has expired" {
  set_time_limit(2m)
  play(() => {
    co_op = CoOp()
    _ = co_op.ann.send(offer(co_op.rosetown, 100_000, 9_000, until: march(2)))
    _ = co_op.max.send(bid(50_000, 10_000))
    co_op.close_day()
    wait(24h)
    set_fee(co_op.manager, 100)
    tab = co_op.ann.open_tab("/")
    at_every_width(tab, _ => {
      expect tab.is_visible("Mar 2, 2027") and tab.is_visible("Expired")
      expect not tab.overflows_horizontally(css("html, #open-orders, #open-orders td"))
    })
  })
}
