import test_tabs { BrowserTab, css }
import server/scenarios { anonymous, becomes_true, consistently, kill, move_clock, start, wait }
import ./account { joined }
import ./co_op { CoOp, bid, close_today, offer, table_rows }
import ./depots { add_depot, change_depot }
import ./fees { set_fee }
import ./main { play }
import ./widths { at_every_width }

with scenarios, test_tabs

// On March 1 to 4: 100 t at $200, nothing, 300 t at $220 and 100 t at $218. Hauling from Rosetown
// rises from $12.50 to $20 before the last.
pub fn four_days() -> CoOp {
  co_op = CoOp()
  co_op.trade_day(100, 200)
  co_op.close_day()
  co_op.trade_day(300, 220)
  change_depot(co_op.manager, co_op.rosetown, depot => depot.hauling = 20)
  co_op.trade_day(100, 218)
  co_op
}

test "someone who hasn't traded sees every price, and an average that's weighted by tons" {
  play(() => {
    tab = four_days().bo.open_tab("/prices")
    expect tab.texts(css("#price-stats dd")) == [
      "$218.00",
      "Mar 4, 2027 ▼ $2.00",
      "$215.60",
      "$200.00 to $220.00",
      "500 t",
      "in 3 markets",
    ]
    expect table_rows(tab, "#history") == [
      "Mar 4, 2027 | $218.00 | ▼ $2.00 | 100 t",
      "Mar 3, 2027 | $220.00 | ▲ $20.00 | 300 t",
      "Mar 2, 2027 | No trade |  | 0 t",
      "Mar 1, 2027 | $200.00 |  | 100 t",
    ]
  })
}

test "a depot's past prices keep the hauling that they had" {
  play(() => {
    tab = four_days().bo.open_tab("/prices")
    tab.type("Compare with a depot", "Also at Rosetown")
    expect tab.texts(css("#history td:nth-child(4)")) == ["$198.00", "$207.50", "", "$187.50"]
    tab.click("Depots")
    expect tab.texts(css("td:last-child")) == ["$213.00", "$198.00"]
  })
}

// The scale runs from $195 to $225, and then from $180 to $230 to take in Rosetown's prices.
test "the chart draws each price and each day's tons where they belong" {
  play(() => {
    tab = four_days().bo.open_tab("/prices")
    expect tab.texts(css(".tick")) == ["$195", "$200", "$205", "$210", "$215", "$220", "$225"]
    expect tab.attribute(css("polyline.terminal"), "points")
      == "12.50,83.33 62.50,16.67 87.50,23.33"
    expect tab.texts(css(".dates span")) == ["Mar 1", "Mar 2", "Mar 3", "Mar 4"]
    expect tab.attribute(css(".day:nth-child(3)"), "data-tip") == "Mar 3, 2027: 300 t at $220.00"
    expect tab.attribute(css(".day:nth-child(1) .bar"), "style") == "scale: 1 0.33;"

    tab.type("Compare with a depot", "Also at Rosetown")
    expect tab.attribute(css("polyline.depot"), "points") == "12.50,85.00 62.50,45.00 87.50,64.00"
    expect tab.attribute(css(".tick", text: "$190"), "style") == "top: 80%;"
    expect tab.attribute(css(".dot:last-child"), "style") == "left: 87.5%; top: 24%;"
  })
}

test "the first screen keeps the last price through a day with no trade" {
  play(() => {
    co_op = four_days()
    co_op.close_day()
    tab = co_op.bo.open_tab("/")
    expect tab.texts(css("#price-stats dd")) == [
      "$218.00",
      "Mar 4, 2027 ▼ $2.00",
      "$215.60",
      "$200.00 to $220.00",
      "500 t",
      "in 3 markets",
    ]
    expect tab.attribute(css("polyline.terminal"), "points")
      == "10.00,83.33 50.00,16.67 70.00,23.33"

    for step in ["All prices", "Mar 4, 2027", "Earlier"] { tab.click(step) }
    expect tab.texts(css("#day-stats dd")) == ["$220.00", "▲ $20.00", "300 t", "$66,000.00"]
    for _ in 0..2 { tab.click("Later") }
    expect tab.is_visible("Market 5 closed at 3:00 AM CST.") and not tab.is_visible("Later")
  })
}

test "a period counts back from the latest close, and its first change looks further" {
  play(() => {
    CoOp().trade_day(10, 200)
    CoOp.signed_in_again().trade_day(10, 210)
    scenarios.wait(24h * 28)
    later = CoOp.signed_in_again()
    later.trade_day(10, 210)
    tab = later.bo.open_tab("/prices")
    expect table_rows(tab, "#history").size == 3
    tab.click("30 days")
    expect table_rows(tab, "#history")
      == ["Mar 31, 2027 | $210.00 | No change | 10 t", "Mar 2, 2027 | $210.00 | ▲ $10.00 | 10 t"]
  })
}

test "there's no history at first, and none for a visitor or a newcomer" {
  play(() => {
    expect CoOp().bo.open_tab("/prices").is_visible("No market has closed yet.")
    for outsider in [anonymous(), joined("cy")] {
      expect outsider.send(Server.prices.latest()) fails e and e.kind is :signed_out | :forbidden
      expect outsider.send(Server.prices.history(:ever, none)) fails e
        and e.kind is :signed_out | :forbidden
    }
  })
}

// The price is $100, which is −$500 at the depot named Far.
fn a_cheap_day() -> CoOp {
  co_op = CoOp()
  _ = add_depot(co_op.manager, "Far", 600)
  co_op.trade_day(10, 100)
  co_op
}

test "a tick below zero has its minus sign first" {
  play(() => {
    tab = a_cheap_day().bo.open_tab("/prices")
    tab.type("Compare with a depot", "Also at Far")
    expect tab.texts(css(".tick")) == ["−$600", "−$400", "−$200", "$0", "$200"]

    // A browser may break a line between the two signs, which would make a label taller.
    heights = tab.bounding_boxes(css(".tick span")).map(box => box.height)
    expect heights.min() == heights.max()
  })
}

test "every screen that shows an amount below zero writes it in the same way" {
  play(() => {
    co_op = a_cheap_day()
    far = co_op.bo.send(Server.depots.list())[1].id
    _ = co_op.bo.send(offer(far, 10, 50, market: 2))
    co_op.trade_day(10, 100)
    for address in ["/", "/prices?depot={far}", "/prices/2", "/depots"] {
      shown = co_op.bo.open_tab(address).screen()
      expect shown.contains("−$500.00")
      for wrong in ["$-", "$−", "-$"] { expect not shown.contains(wrong) }
    }
  })
}

// March 1 to 6, with no trade on the 4th.
fn six_days() -> CoOp {
  co_op = CoOp()
  for tons in [100, 140, 90, 0, 200, 50] {
    if tons == 0 { co_op.close_day() } else { co_op.trade_day(tons, 200) }
  }

  co_op
}

test "the dates under six markets are evenly spaced" {
  play(() => {
    tab = six_days().bo.open_tab(each("/", "/prices"))
    expect tab.texts(css(".dates span")) == ["Mar 1", "Mar 3", "Mar 5"]
  })
}

test "the tons traded are counted over the markets that had a price" {
  play(() => {
    tab = six_days().bo.open_tab(each("/", "/prices"))
    expect tab.texts(css("#price-stats dd"))[4..] == ["580 t", "in 5 markets"]
  })
}

test "at any width, a closed market's headings for the depots are whole" {
  set_time_limit(2m)
  play(() => {
    co_op = CoOp()
    co_op.trade_day(10, 200)
    tab = co_op.ann.open_tab("/prices/1")
    at_every_width(tab, _ => {
      expect tab.texts(css("#depot-prices th")) == ["Depot", "Hauling that day", "Farmer's price"]
      expect not tab.overflows_horizontally(css("html, #depot-prices, #depot-prices th *"))
    })
  })
}

// ## A slow or lost connection

// The heading and the figure in the history's column for a depot, and the chart's key for it.
fn depot_column(tab: BrowserTab) -> List<Text> {
  tab.texts(css("#history :is(th, td):nth-child(4)")) + tab.texts(css(".key.depot"))
}

test "Biggar's price is never shown as Rosetown's while the reply is awaited" {
  play(() => {
    CoOp { manager, ann, max, biggar, .. } = CoOp()
    set_fee(manager, 2)
    _ = ann.send(offer(biggar, 100, 200))
    _ = max.send(bid(150, 225))
    manager.send(close_today(1))
    tab = ann.open_tab("/prices")
    tab.type("Compare with a depot", "Also at Biggar")
    if each(true, false) {
      tab.set_network(:offline)
    } else {
      tab.set_network(:late_reply(3s), only: "/prices/history")
    }

    tab.type("Compare with a depot", "Also at Rosetown")
    biggars: List<Text> = ["Biggar", "$218.00", "At Biggar, after hauling and the fee"]
    rosetowns: List<Text> = ["Rosetown", "$210.50", "At Rosetown, after hauling and the fee"]

    // The page asks again after 2 s, and that reply isn't held.
    expect consistently(1s, () => depot_column(tab) == biggars)
    expect consistently(4s, () => [biggars, rosetowns].has(depot_column(tab)))
    tab.set_network(:ok)
    wait(20s)
    expect depot_column(tab) == rosetowns
  })
}

// The labels and figures of the period's average and its tons, and the period that's pressed.
fn period_figures(tab: BrowserTab) -> List<Text> {
  tab.texts(css("#price-stats > div:not(.headline)")) + tab.texts(css("[aria-pressed=true]"))
}

test "90 days' figures are never shown as 30 days' while the connection is lost" {
  set_time_limit(5m)
  play(() => {
    var co_op = CoOp()
    for day in 0..45 {
      if day == 25 { co_op = CoOp.signed_in_again() }
      co_op.trade_day(10, if day < 15 { 300 } else { 200 })
    }

    tab = co_op.ann.open_tab("/prices")
    tab.set_network(:offline)
    tab.click("30 days")
    expect consistently(
      20s,
      () => period_figures(tab) == [
        "Average, 90 days $233.33 $200.00 to $300.00",
        "Traded, 90 days 450 t in 45 markets",
        "90 days",
      ],
    )

    tab.set_network(:ok)
    wait(20s)
    expect period_figures(tab) == [
      "Average, 30 days $200.00 $200.00 to $200.00",
      "Traded, 30 days 300 t in 30 markets",
      "30 days",
    ]
  })
}

// Four closes in two years, so that each period has other figures.
fn spread_out_days() -> CoOp {
  CoOp().trade_day(10, 200)
  for (gap, price) in [(200, 210), (200, 220), (50, 230)] {
    kill()
    move_clock(24h * gap)
    start([])
    CoOp.signed_in_again().trade_day(10, Dollars.units(price * 100))
  }

  CoOp.signed_in_again()
}

// Every figure and label on the screen, and the period or year that's pressed.
fn figures(tab: BrowserTab) -> List<Text> {
  tab.texts(css("h1, [aria-pressed=true], .stats, .chart, table"))
}

table Place | choice: Str {
  terminal  | "Terminal only"
  biggar    | "Also at Biggar"
  rosetown  | "Also at Rosetown"
}

type Step = choose(Place) | press(Period) | go_offline | slow_down | reconnect
type Steps = List<Step> where it.size <= 10

fn take_step(tab: BrowserTab, step: Step) {
  match step {
    :choose(place) => tab.type("Compare with a depot", place.choice)
    :press(period) => tab.click(period.label)
    :go_offline => tab.set_network(:offline, optional: true)
    :slow_down => tab.set_network(:late_reply(3s), only: "/prices/history", optional: true)
    :reconnect => tab.set_network(:ok)
  }
}

test "on any connection, Prices shows only what a good one shows for some depot and period" (
  place: Place,
  period: Period,
  steps: Steps,
) {
  set_time_limit(5m)
  play(() => {
    tab = spread_out_days().ann.open_tab("/prices")
    var true_screens = Map<(Int, Int), List<Text>>()
    for each_place in Place.all {
      for each_period in Period.all {
        for step in [Step.choose(each_place), Step.press(each_period)] { take_step(tab, step) }
        true_screens[(Int(each_place), Int(each_period))] = figures(tab)
      }
    }

    expect Set.of(true_screens.values()).size == 12
    for step in steps + [Step.slow_down, Step.choose(place), Step.go_offline, Step.press(period)] {
      take_step(tab, step)
      expect true_screens.values().has(figures(tab))
    }

    take_step(tab, :reconnect)
    wait(30s)
    expect figures(tab) == true_screens[(Int(place), Int(period))]
  })
}

test "on a slow connection, another year or market doesn't take over the last one's figures" {
  (address, button, query) =
    each(("/trades", "2027", "in_year"), ("/prices/1", "Later", "closed_market"))
  play(() => {
    tab = spread_out_days().ann.open_tab(address)
    before = figures(tab)
    tab.set_network(:late_reply(3s), only: query)
    tab.click(button)
    expect consistently(1s, () => figures(tab) == before)
    expect becomes_true(5s, () => figures(tab) != before)
  })
}
