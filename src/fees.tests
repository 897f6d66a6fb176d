import tasks
import test_tabs { css }
import server/scenarios { TestClient, anonymous, becomes_true, kill, start, wait }
import ../share/amounts { Dollars, Limit }
import ./account { joined, signed_in }
import ./co_op {
  CoOp, bid, cells, close_today, downloaded_rows, march, offer, race_the_close, table_rows,
}
import ./depots { add_depot }
import ./main { play }
import ./people { decide_about, invited }
import ./prices
import ./settlement
import ./trades
import ./widths { at_every_width }

with scenarios, test_tabs

pub fn set_fee(manager: TestClient, fee: Fee) {
  _ = manager.send(Server.fees.update(Edit.of(fee_for(manager), fee)))
}

fn fee_for(member: TestClient) -> Fee { member.send(Server.fees.current()) }

// ## Setting it

test "the fee starts at $0, the manager changes it, and a farmer's screen follows" {
  set_time_limit(2m)
  play(() => {
    CoOp { manager, ann, .. } = CoOp()
    (office, farm) = (manager.open_tab("/depots"), ann.open_tab("/depots"))
    expect farm.texts(css("#fee")) == ["The fee is $0.00 a ton"]
    expect not farm.is_visible("Change the fee")

    for (typed, shown) in [("100", "$100.00"), ("1.25", "$1.25"), ("0", "$0.00")] {
      office.click("Change the fee")
      office.type("Fee on each ton sold", typed)
      office.click("Save")
      expect becomes_true(5s, () => farm.is_visible("The fee is {shown} a ton"))
    }
  })
}

test "a fee that's out of range, or not in whole cents, is refused by the form and by the server" {
  play(() => {
    manager = signed_in("manager")
    office = manager.open_tab("/depots")
    office.click("Change the fee")
    for wrong in ["-1", "100.01", "1.005"] {
      office.type("Fee on each ton sold", wrong)
      office.click("Save")
      expect office.attribute("Fee on each ton sold", "aria-invalid") == "true"
      expect status_of_setting(manager, wrong) == 400 and fee_for(manager) == 0
    }

    expect status_of_setting(manager, "1.01") == 200 and fee_for(manager) == 1.01
  })
}

// Sends what a Fee couldn't hold.
fn status_of_setting(manager: TestClient, number: Str) -> Int {
  manager.post("/_calls/fees/update", `{"change": {"was": 0, "now": ` + number + "}}").status()
}

test "traders see the fee but can't change it, and a newcomer or a visitor can do neither" {
  play(() => {
    CoOp { manager, ann, max, .. } = CoOp()
    set_fee(manager, 2)
    waiver = Server.fees.update(Edit<Fee>.of(2, 0))
    for trader in [ann, max] {
      expect trader.open_tab("/depots").is_visible("The fee is $2.00 a ton")
      expect trader.send(waiver) fails e and e.kind is :forbidden
    }

    newcomer = joined("cy")
    expect fee_for(newcomer) fails e and e.kind is :forbidden
    expect newcomer.send(waiver) fails e and e.kind is :forbidden
    expect fee_for(anonymous()) fails e and e.kind is :signed_out
    expect anonymous().send(waiver) fails e and e.kind is :signed_out
    expect fee_for(manager) == 2
  })
}

test "of two managers who change the fee at once, one is refused" {
  set_time_limit(5m)
  play(() => {
    (manager, (deputy, _)) = (signed_in("manager"), invited("deputy", :manager))
    (first, second) = simulate(
      only: [],
      () => tasks.all(
        () => manager.post_call(Server.fees.update(Edit<Fee>.of(0, 2))),
        () => deputy.post_call(Server.fees.update(Edit<Fee>.of(0, 3))),
      ),
    )

    expect (first.status() == 200) != (second.status() == 200)
    expect fee_for(manager) == if first.status() == 200 { 2 } else { 3 }
  })
}

// ## Before the close

test "an offer's form and the open list show the fee as it stands" {
  play(() => {
    CoOp { manager, ann, .. } = CoOp()
    set_fee(manager, 2)
    tab = ann.open_tab("/")
    tab.click("Offer wheat")
    expect tab.has_text(css("dialog"), "The cooperative's fee is now $2.00 a ton.")
    tab.type("From depot", "Biggar")
    tab.type("Quantity in tons", "100")
    tab.type("Least you'd take, after hauling and the fee", "200")
    expect tab.texts(css(".preview dd")) == ["$5.00", "$2.00", "$207.00", "$20,000.00"]

    set_fee(manager, 3)
    expect becomes_true(5s, () => tab.texts(css(".preview dd"))[1..3] == ["$3.00", "$208.00"])
    tab.click("Place offer")
    expect cells(tab, "#open-orders")[2..6] == ["$200.00", "$5.00", "$3.00", "$208.00"]
    tab.click("Change 100 t at $200.00")
    expect tab.has_text(css("dialog"), "The cooperative's fee is now $3.00 a ton.")
  })
}

// The last price is $220, so a limit gets a warning if it's over $275 at the terminal.
test "the warning about a limit counts the fee for an offer, and a bid's form has no fee" {
  play(() => {
    CoOp { ann, max, .. } = two_depots_sold()
    (farm, mill) = (ann.open_tab("/"), max.open_tab("/"))
    farm.click("Offer wheat")
    mill.click("Bid for wheat")
    for (least, most, warnings) in [("268.75", "275.00", 0), ("268.76", "275.01", 1)] {
      farm.type("Least you'd take, after hauling and the fee", least)
      mill.type("Most you'd pay, at the terminal", most)
      for tab in [farm, mill] { expect tab.count(css("dialog .warning")) == warnings }
    }

    expect not mill.has_text(css("dialog"), "fee")
  })
}

// ## At the close

// Ann's limit, her hauling and the fee come to $207.
const bids_and_prices: List<(Limit, Dollars?)> = [(206.99, none), (207, 207), (225, 216)]

test "a fee that's set after an offer is in leaves its farmer out and not short" {
  (most, price) = each(bids_and_prices)
  play(() => {
    CoOp { manager, ann, max, biggar, .. } = CoOp()
    _ = ann.send(offer(biggar, 100, 200))
    _ = max.send(bid(100, most))
    set_fee(manager, 2)
    manager.send(close_today(1))
    outcome = copy ann.send(Server.trades.latest())[0]
    expect outcome.price == price and outcome.amount >= outcome.terms.limit * outcome.filled
  })
}

// With a fee of $1.25, Ann sells 40 t from Biggar and Bo 30 t from Rosetown, at $220.
fn two_depots_sold() -> CoOp {
  co_op = CoOp()
  set_fee(co_op.manager, 1.25)
  _ = co_op.ann.send(offer(co_op.biggar, 40, 200))
  _ = co_op.bo.send(offer(co_op.rosetown, 30, 190))
  _ = co_op.max.send(bid(100, 220))
  co_op.close_day()
  co_op
}

test "the sheet has each sale's fee, and totals them for each depot and for the day" {
  width = each(390, 1280)
  play(() => {
    office = two_depots_sold().manager.open_tab("/prices/1")
    office.resize(width, 2000)
    expect office.texts(css("#settlement-stats dd"))
      == ["$15,400.00", "for 70 t", "$14,737.50", "for 70 t", "$575.00", "$87.50"]
    expect office.texts(css("#sales tbody tr")) == [
      "Biggar 1 40 t $200.00 $50.00 $8,550.00",
      "ann ann@example.com 40 t $200.00 $50.00 $8,550.00",
      "Rosetown 1 30 t $375.00 $37.50 $6,187.50",
      "bo bo@example.com 30 t $375.00 $37.50 $6,187.50",
    ]

    office.click("Download")
    expect downloaded_rows(office) == [
      "Trader,Email,Trade,Depot,Tons,Hauling,Fee,Amount",
      "max,max@example.com,Bought,,70,0.00,0.00,15400.00",
      "ann,ann@example.com,Sold,Biggar,40,200.00,50.00,8550.00",
      "bo,bo@example.com,Sold,Rosetown,30,375.00,37.50,6187.50",
    ]
  })
}

// Ann offers 100 t from Biggar at $200, and Max's bid for 150 t makes the price $225.
fn sell_a_hundred(co_op: CoOp) {
  market = co_op.open_market()
  _ = co_op.ann.send(offer(co_op.biggar, 100, 200, market: market))
  _ = co_op.max.send(bid(150, 225, market: market))
  co_op.close_day()
}

// The fee and the amount of each line of a market's sheet. The mills come first.
fn fees_and_amounts(manager: TestClient, market: Int) -> List<(Dollars, Dollars)> {
  manager.send(Server.settlement.lines(market)).map(it => (it.fee, it.amount))
}

test "a farmer's outcome, her trades, the sheet and both downloads agree" {
  play(() => {
    co_op = CoOp()
    set_fee(co_op.manager, 2)
    sell_a_hundred(co_op)

    farm = co_op.ann.open_tab("/")
    expect farm.texts(css(".outcomes :is(strong, small)")) == [
      "Sold 100 t from Biggar for $21,800.00",
      "The price was $218.00 a ton after $5.00 hauling and the $2.00 fee, above your limit of $200.00.",
      "In all, hauling took $500.00 and the fee took $200.00.",
    ]

    farm.click("Trades")
    expect farm.texts(css(".stats dd"))
      == ["100 t", "$21,800.00", "after hauling and fees", "$218.00", "$200.00"]
    expect table_rows(farm, "#trades")
      == ["Mar 1, 2027 | Biggar | 100 t | $225.00 | $5.00 | $2.00 | $218.00 | $21,800.00"]
    farm.click("Download")
    expect downloaded_rows(farm) == [
      "Date,Trade,Depot,Tons,Terminal price,Hauling per ton,Fee per ton,Amount",
      "2027-03-01,Sold,Biggar,100,225.00,5.00,2.00,21800.00",
    ]

    office = co_op.manager.open_tab("/prices/1")
    expect office.texts(css("#sales tbody tr"))[1]
      == "ann ann@example.com 100 t $500.00 $200.00 $21,800.00"
    office.click("Download")
    expect downloaded_rows(office)[2]
      == "ann,ann@example.com,Sold,Biggar,100,500.00,200.00,21800.00"
  })
}

test "a mill pays the day's price, with no fee on top" {
  play(() => {
    co_op = CoOp()
    set_fee(co_op.manager, 2)
    sell_a_hundred(co_op)

    mill = co_op.max.open_tab("/")
    expect mill.texts(css(".outcomes strong")) == ["Bought 100 t of 150 t for $22,500.00"]
    expect not mill.has_text(css(".outcomes"), "fee")
    mill.click("Trades")
    expect mill.texts(css(".stats dd")) == ["100 t", "$22,500.00", "$225.00"]
    expect table_rows(mill, "#trades") == ["Mar 1, 2027 | 100 t | $225.00 | $22,500.00"]
    mill.click("Download")
    expect downloaded_rows(mill)[1..] == ["2027-03-01,Bought,,100,225.00,0.00,0.00,22500.00"]
  })
}

test "a farmer who is made a mill has totals for each side, and pays no fee on what she buys" {
  play(() => {
    co_op = CoOp()
    CoOp { manager, ann, bo, biggar, .. } = co_op
    set_fee(manager, 2)
    sell_a_hundred(co_op)
    decide_about("ann", manager, :make(:mill))
    _ = bo.send(offer(biggar, 40, 200, market: 2))
    _ = ann.send(bid(40, 213, market: 2))
    manager.send(close_today(2))

    tab = ann.open_tab("/trades")
    expect tab.texts(css(".stats")) == [
      "Sold 100 t Earned $21,800.00 after hauling and fees Average per ton $218.00 Fees taken $200.00",
      "Bought 40 t Cost $8,400.00 Average per ton $210.00",
    ]
    expect table_rows(tab, "#trades")[0]
      == "Mar 2, 2027 | Bought at the terminal | 40 t | $210.00 | $0.00 | $0.00 | $210.00 | $8,400.00"
  })
}

test "a carried offer owes nothing until it sells, and then pays the fee at that close" {
  play(() => {
    CoOp { manager, ann, max, biggar, .. } = CoOp()
    set_fee(manager, 2)
    _ = ann.send(offer(biggar, 50, 200, until: march(5)))
    manager.send(close_today(1))
    expect ann.send(Server.trades.latest())[0].amount == 0
    expect fees_and_amounts(manager, 1).is_empty()

    wait(24h)
    _ = max.send(bid(80, 230, market: 2))
    set_fee(manager, 4)
    manager.send(close_today(2))
    expect fees_and_amounts(manager, 2) == [(0, 11_500), (200, 11_050)]
    expect table_rows(ann.open_tab("/trades"), "#trades")
      == ["Mar 2, 2027 | Biggar | 50 t | $230.00 | $5.00 | $4.00 | $221.00 | $11,050.00"]
    expect not ann.open_tab("/prices/1").has_text(css(".outcomes"), "fee")
  })
}

test "a farmer whom the fee left out is told why, and isn't charged" {
  play(() => {
    CoOp { manager, ann, bo, max, biggar, .. } = CoOp()
    set_fee(manager, 2)
    _ = ann.send(offer(biggar, 10, 214))
    _ = bo.send(offer(biggar, 10, 200))
    _ = max.send(bid(20, 220))
    manager.send(close_today(1))
    expect ann.open_tab("/").texts(css(".outcomes :is(strong, small)")) == [
      "Sold none of 10 t from Biggar",
      "The price was $213.00 a ton after $5.00 hauling and the $2.00 fee, below your limit of $214.00.",
    ]
  })
}

test "a change of fee that races the close counts for every figure or for none" {
  set_time_limit(5m)
  play(() => {
    (CoOp { manager, ann, max, biggar, .. }, (deputy, _)) = (CoOp(), invited("deputy", :manager))
    _ = ann.send(offer(biggar, 100, 200))
    _ = max.send(bid(100, 225))
    new_fee = Server.fees.update(Edit<Fee>.of(0, 2))
    expect race_the_close(manager, () => deputy.post_call(new_fee)).status() == 200

    outcome = copy ann.send(Server.trades.latest())[0]
    if outcome.fee == 2 {
      expect fees_and_amounts(manager, 1) == [(0, 21_600), (200, 20_900)]
        and outcome.amount == 20_900
    } else {
      expect fees_and_amounts(manager, 1) == [(0, 21_500), (0, 21_000)] and outcome.amount == 21_000
    }
  })
}

test "at any width, a farmer's trades are whole on the screen" {
  set_time_limit(2m)
  play(() => {
    tab = two_depots_sold().bo.open_tab("/trades")
    at_every_width(tab, _ => {
      expect tab.is_visible(css("td", text: "$1.25"))
      expect not tab.overflows_horizontally(css("html, #trades, #trades td, #trades th *"))
    })
  })
}

// ## The farmer's price, and markets that have closed

test "the farmer's price at each depot is after hauling and the fee, wherever it's shown" {
  play(() => {
    co_op = two_depots_sold()
    tab = co_op.max.open_tab("/prices/1")
    expect table_rows(tab, "#depot-prices")
      == ["Biggar | $5.00 | $213.75", "Rosetown | $12.50 | $206.25"]
    expect tab.has_text(css("main"), "after hauling and that day's fee of $1.25 a ton.")

    tab.visit("/prices?depot={co_op.rosetown}")
    expect tab.texts(css("#history td:nth-child(4)")) == ["$206.25"]
    expect tab.attribute(css(".chart .frame"), "aria-label") == "Prices from $206.25 to $220.00"

    // This page goes by today's costs.
    tab.click("Depots")
    expect tab.texts(css("td:last-child")) == ["$213.75", "$206.25"]
    set_fee(co_op.manager, 3)
    expect becomes_true(5s, () => tab.texts(css("td:last-child")) == ["$212.00", "$204.50"])
  })
}

test "a depot that's added after a close has no price in it, though the Depots page gives one" {
  play(() => {
    co_op = CoOp()
    set_fee(co_op.manager, 2)
    sell_a_hundred(co_op)
    _ = add_depot(co_op.manager, "Elrose", 9)
    tab = co_op.ann.open_tab("/prices/1")
    expect table_rows(tab, "#depot-prices")
      == ["Biggar | $5.00 | $218.00", "Rosetown | $12.50 | $210.50"]

    tab.click("Prices")
    tab.type("Compare with a depot", "Also at Elrose")
    expect tab.texts(css("#history th")) == ["Date", "Terminal", "Change", "Elrose", "Traded"]
    expect table_rows(tab, "#history") == ["Mar 1, 2027 | $225.00 |  |  | 100 t"]

    tab.click("Depots")
    expect table_rows(tab, "#depots")[1] == "Elrose | Taking offers | $9.00 | $214.00"
  })
}

fn prices_at_biggar(co_op: CoOp) -> List<Dollars?> {
  co_op.bo.send(Server.prices.history(:ever, co_op.biggar)).days.map(day => day.at_depot)
}

test "a new fee outlasts a restart and counts at the next close, and a closed market keeps its own" {
  play(() => {
    co_op = CoOp()
    CoOp { manager, ann, .. } = co_op
    set_fee(manager, 2)
    sell_a_hundred(co_op)
    set_fee(manager, 3)
    kill()
    start([])
    expect fees_and_amounts(manager, 1) == [(0, 22_500), (200, 21_800)]
    expect ann.send(Server.prices.closed_market(1)).depots[0].price == 218

    sell_a_hundred(co_op)
    expect fees_and_amounts(manager, 2) == [(0, 22_500), (300, 21_700)]
    expect ann.send(Server.trades.in_year(none)).trades.map(it => it.amount) == [21_800, 21_700]
    expect prices_at_biggar(co_op) == [218, 217]
  })
}

test "a market that closed with no fee shows the same once there is one" {
  set_time_limit(2m)
  play(() => {
    co_op = CoOp()
    CoOp { manager, ann, max, biggar, .. } = co_op
    _ = ann.send(offer(biggar, 100, 200))
    _ = max.send(bid(100, 225))
    manager.send(close_today(1))
    before = [ann, manager].map(member => member.open_tab("/prices/1").screen())
    expect fees_and_amounts(manager, 1) == [(0, 21_500), (0, 21_000)]
    expect before[0].contains("Sold 100 t from Biggar for $21,000.00")

    set_fee(manager, 2)
    expect [ann, manager].map(member => member.open_tab("/prices/1").screen()) == before
    expect prices_at_biggar(co_op) == [210]
  })
}

test "at any width, the Depots page shows the fee and its headings whole" {
  set_time_limit(2m)
  play(() => {
    tab = two_depots_sold().manager.open_tab("/depots")
    at_every_width(tab, width => {
      expect tab.is_visible("The fee is $1.25 a ton")
      expect not tab.overflows_horizontally(css("html, .action-card, #depots, #depots td"))

      // The last heading is only for screen readers, and a phone has no headings.
      expect width <= 768 or not tab.overflows_horizontally(css("#depots th:not(:last-child) *"))
    })
  })
}
