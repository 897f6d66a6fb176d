// A small cooperative for scenes, and what its people do.
import calls { ExportCall }
import test_tabs { BrowserTab, css }
import server/scenarios { TestClient }
import ../share/amounts { Limit, Tons }
import ./account { signed_in }
import ./depots { add_depot }
import ./orders { OwnOrder, Terms }
import ./people { invited }

// Ann and Bo farm, and Max has a mill. Hauling is $5 a ton from Biggar and $12.50 from Rosetown.
pub data CoOp {
  manager: TestClient,
  ann: TestClient,
  bo: TestClient,
  max: TestClient,
  biggar: Text,
  rosetown: Text,
}

pub fn CoOp.new() -> CoOp {
  manager = signed_in("manager")
  CoOp {
    ann: invited("ann").0,
    bo: invited("bo").0,
    max: invited("max", :mill).0,
    biggar: add_depot(manager, "Biggar", 5),
    rosetown: add_depot(manager, "Rosetown", 12.5),
    manager,
  }
}

pub fn offer(depot_id: Str, tons: Tons, limit: Limit, market: Int = 1) -> ExportCall<Text> {
  Server.orders.place(market, Terms { depot_id: Text(depot_id), tons, limit })
}

pub fn bid(tons: Tons, limit: Limit, market: Int = 1) -> ExportCall<Text> {
  Server.orders.place(market, Terms { depot_id: none, tons, limit })
}

pub fn open_orders(trader: TestClient) -> List<OwnOrder> {
  trader.send(Server.orders.mine()).orders
}

// The text of each cell in a table, row by row.
pub fn cells(tab: BrowserTab, table: Str) -> List<Text> { tab.texts(css("{table} tbody td")) }
