import test_tabs { css }
import server/scenarios { kill, start, wait }
import ./co_op { CoOp, bid, cells, close_today, downloaded_rows, fills, offer, table_rows }
import ./depots { change_depot }
import ./main { play }

with scenarios, test_tabs

// Bo's first 40 t beat the price of $220. Ann's 100 t and his other 50 t tie at it, and share the
// 100 t that Max still wants. Ann's dearer offer and Max's lower bid don't trade.
pub fn a_tied_day() -> CoOp {
  co_op = CoOp()
  CoOp { ann, bo, max, biggar, rosetown, .. } = co_op
  _ = ann.send(offer(rosetown, 100, 207.5))
  _ = ann.send(offer(biggar, 30, 230))
  _ = bo.send(offer(biggar, 40, 190))
  _ = bo.send(offer(biggar, 50, 215))
  _ = max.send(bid(140, 240))
  _ = max.send(bid(25, 210))
  co_op.close_day()
  co_op
}

test "a farmer is told what they sold and why, and offers the rest again" {
  play(() => {
    tab = a_tied_day().ann.open_tab("/")
    expect tab.texts(css(".outcomes strong"))
      == ["Sold 67 t of 100 t from Rosetown for $13,902.50", "Sold none of 30 t from Biggar"]
    expect tab.texts(css(".outcomes .badge")) == ["Partly filled", "Not filled"]
    expect tab.texts(css(".outcomes small")) == [
      "The price was $207.50 a ton after $12.50 hauling, exactly your limit. Orders tied there shared any tons left over, by size.",
      "The price was $215.00 a ton after $5.00 hauling, below your limit of $230.00.",
    ]

    tab.click("Offer 33 t again")
    expect tab.texts(css(".preview dd")) == ["$12.50", "$0.00", "$220.00", "$220.00", "$6,847.50"]
    tab.type("Least you'd take, after hauling and the fee", "205")
    tab.click("Place offer")
    expect cells(tab, "#open-orders")[..3] == ["Rosetown", "33 t", "$205.00"]
    expect not tab.is_visible("Offer 33 t again")
  })
}

test "entering one of several leftovers of the same size leaves the others to be entered" {
  play(() => {
    CoOp { manager, max, .. } = CoOp()
    for order in [bid(100, 220), bid(100, 210), bid(100, 200)] { _ = max.send(order) }
    manager.send(close_today(1))
    tab = max.open_tab("/")
    tab.click(css(".outcomes li:nth-child(2) button"))
    tab.click("Place bid")
    expect [1, 2, 3].map(row => tab.count(css(".outcomes li:nth-child({row}) button"))) == [1, 0, 1]
  })
}

test "a mill is told what it bought, and nothing of who sold it" {
  play(() => {
    tab = a_tied_day().max.open_tab("/prices/1")
    expect tab.texts(css(".outcomes strong"))
      == ["Bought 140 t for $30,800.00", "Bought none of 25 t"]
    expect tab.texts(css(".outcomes .badge")) == ["Filled", "Not filled"]
    expect tab.texts(css(".outcomes small")) == [
      "The price was $220.00 a ton, below your limit of $240.00.",
      "The price was $220.00 a ton, above your limit of $210.00.",
    ]
  })
}

test "each trader's list and totals have just their own trades" {
  play(() => {
    CoOp { ann, bo, max, .. } = a_tied_day()
    tab = bo.open_tab("/trades")
    expect tab.texts(css(".stats dd"))
      == ["73 t", "$15,695.00", "after hauling and fees", "$215.00"]
    expect table_rows(tab, "#trades") == [
      "Mar 1, 2027 | Biggar | 40 t | $220.00 | $5.00 | $0.00 | $215.00 | $8,600.00",
      "Mar 1, 2027 | Biggar | 33 t | $220.00 | $5.00 | $0.00 | $215.00 | $7,095.00",
    ]
    expect table_rows(max.open_tab("/trades"), "#trades")
      == ["Mar 1, 2027 | 140 t | $220.00 | $30,800.00"]

    anns_tab = ann.open_tab("/trades")
    anns_tab.click("Download")
    expect downloaded_rows(anns_tab)[1..]
      == ["2027-03-01,Sold,Rosetown,67,220.00,12.50,0.00,13902.50"]
  })
}

test "trades are listed a year at a time" {
  set_time_limit(120s)
  play(() => {
    CoOp().trade_day(10, 200)
    kill()
    wait(24h * 310)
    start([])
    next_year = CoOp.signed_in_again()
    next_year.trade_day(20, 210)
    tab = next_year.max.open_tab("/trades")
    expect tab.texts(css(".stats dd")) == ["20 t", "$4,200.00", "$210.00"]
    tab.click("2027")
    expect tab.texts(css(".stats dd")) == ["10 t", "$2,000.00", "$200.00"]
    expect next_year.bo.open_tab("/trades").has_text(css(".empty"), "will be listed here")
  })
}

test "a limit that's far from the last price gets a warning" {
  play(() => {
    tab = a_tied_day().max.open_tab("/")
    tab.click("Bid for wheat")
    for (limit, warnings) in [("2200", 1), ("275", 0), ("165", 0), ("22", 1)] {
      tab.type("Most you'd pay, at the terminal", limit)
      expect tab.count(css("dialog .warning")) == warnings
    }
  })
}

test "the hauling at the close counts, so a rise leaves a farmer out and not short" {
  play(() => {
    CoOp { manager, ann, bo, max, biggar, rosetown } = CoOp()
    _ = ann.send(offer(biggar, 10, 200))
    _ = bo.send(offer(rosetown, 10, 200))
    _ = max.send(bid(20, 220))
    change_depot(manager, biggar, depot => depot.hauling = 20.01)
    change_depot(manager, rosetown, depot => depot.is_taking_offers = false)
    manager.send(close_today(1))
    change_depot(manager, rosetown, depot => depot.hauling = 99)
    expect fills(ann) == [0] and fills(max) == [10]
    expect bo.send(Server.trades.latest())[0].amount == 2_075
  })
}

test "an odd ton goes to the order that has stood unchanged the longest" {
  play(() => {
    CoOp { manager, ann, bo, max, biggar, .. } = CoOp()
    first_size = each(10, 5)
    _ = ann.send(offer(biggar, first_size, 200))
    wait(1m)
    _ = bo.send(offer(biggar, 10, 200))
    wait(1m)
    _ = ann.send(orders.resize(co_op.open_orders(ann)[0], 10))
    _ = max.send(bid(11, 220))
    manager.send(close_today(1))
    expect fills(ann) + fills(bo) == if first_size == 10 { [6, 5] } else { [5, 6] }
  })
}
