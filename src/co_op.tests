// A small cooperative for scenes, and what its people do.
import calls { ExportCall }
import tasks
import test_tabs { BrowserTab, css }
import time
import server/scenarios { Reply, TestClient, wait }
import ../share/amounts { Limit, Tons }
import ../share/market_day { days_after, market_date }
import ./account { signed_in }
import ./closing
import ./depots { add_depot }
import ./orders { OwnOrder, Terms }
import ./people { invited }
import ./roles { Role }
import ./trades

// Ann and Bo farm, and Max has a mill. Hauling is $5 a ton from Biggar and $12.50 from Rosetown.
pub data CoOp {
  manager: TestClient,
  ann: TestClient,
  bo: TestClient,
  max: TestClient,
  biggar: Text,
  rosetown: Text,
}

pub fn CoOp.new() -> CoOp {
  manager = signed_in("manager")
  CoOp {
    ann: invited("ann").0,
    bo: invited("bo").0,
    max: invited("max", :mill).0,
    biggar: add_depot(manager, "Biggar", 5),
    rosetown: add_depot(manager, "Rosetown", 12.5),
    manager,
  }
}

// For a scene that has outlasted everyone's sessions.
pub fn CoOp.signed_in_again() -> CoOp {
  manager = signed_in("manager")
  listed = manager.send(Server.depots.list())
  (ann, bo, max) = (signed_in("ann"), signed_in("bo"), signed_in("max"))
  CoOp { manager, ann, bo, max, biggar: listed[0].id, rosetown: listed[1].id }
}

pub fn CoOp.open_market(self) -> Int { @manager.send(Server.closing.desk()).market }

// Closes the open market, and waits until the next day.
pub fn CoOp.close_day(self) {
  @manager.send(close_today(@open_market()))
  wait(24h)
}

// A day on which Ann sells Max `tons` from Biggar, at `price` at the terminal.
pub fn CoOp.trade_day(self, tons: Tons, price: Limit) {
  market = @open_market()
  _ = @ann.send(offer(@biggar, tons, price - 5, market: market))
  _ = @max.send(bid(tons, price, market: market))
  @close_day()
}

// A scene starts on March 1. Day 0 is February 28, and day 32 is April 1.
pub fn march(day: Int) -> time.Date { days_after(time.Date { year: 2027, month: 2, day: 28 }, day) }

pub fn offer(
  depot_id: Str,
  tons: Tons,
  limit: Limit,
  market: Int = 1,
  until: time.Date? = none,
) -> ExportCall<Text> {
  Server.orders.place(market, Terms { depot_id: Text(depot_id), tons, limit, last_day: until })
}

pub fn bid(
  tons: Tons,
  limit: Limit,
  market: Int = 1,
  until: time.Date? = none,
) -> ExportCall<Text> {
  Server.orders.place(market, Terms { depot_id: none, tons, limit, last_day: until })
}

pub fn close_today(market: Int) -> ExportCall<()> {
  Server.closing.close(market, market_date(Clock.now()))
}

// Sends a request as the manager closes market 1: at the same moment, just after and just before.
pub fn race_the_close(manager: TestClient, request: fn() -> Reply) -> Reply {
  (close_after, send_after) = each((0ms, 0ms), (0ms, 1ms), (1ms, 0ms))
  (_, reply) = simulate(
    only: [],
    () => tasks.all(
      () => {
        wait(close_after)
        manager.send(close_today(1))
      },
      () => {
        wait(send_after)
        request()
      },
    ),
  )

  reply
}

// A farmer's offer or a mill's bid, at limits that meet.
pub fn order_as(
  role: Role,
  depot_id: Str,
  market: Int = 1,
  until: time.Date? = none,
) -> ExportCall<Text> {
  if role is :farmer {
    offer(depot_id, 10, 200, market: market, until: until)
  } else {
    bid(10, 220, market: market, until: until)
  }
}

pub fn open_orders(trader: TestClient) -> List<OwnOrder> {
  trader.send(Server.orders.mine()).orders
}

// The tons that each of a trader's orders traded in their last market.
pub fn fills(trader: TestClient) -> List<Int> {
  trader.send(Server.trades.latest()).map(it => it.filled)
}

// The text of each cell in a table, row by row.
pub fn cells(tab: BrowserTab, table: Str) -> List<Text> { tab.texts(css("{table} tbody td")) }

// Each of a table's rows, with a bar between its cells.
pub fn table_rows(tab: BrowserTab, table: Str) -> List<Text> {
  (texts, width) = (cells(tab, table), tab.count(css("{table} thead th")))
  List.filled_by(texts.size / width, row => texts[row * width..(row + 1) * width].join(" | "))
}

// The lines of the file that a tab has saved, without their quotes.
pub fn downloaded_rows(tab: BrowserTab) -> List<Text> {
  text = tab.downloads()[0].text().replace("\"", "")
  text.lines().map(line => Text(line))
}
