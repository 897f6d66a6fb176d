import server/access_test { Customer }
import server/scenarios { TestClient, wait }
import ../share/market_day { market_date }
import ./account { joined, signed_in }
import ./co_op { close_today, open_orders, order_as }
import ./depots { add_depot, change_depot }
import ./fees { set_fee }
import ./main { play }
import ./orders { resize }
import ./people { decide_about, invited, seen_as }
import ./closing
import ./roles { Role }

// Each of an access test's two customers is a farmer and a mill. The test works mostly from the
// first one's records, so each gets a turn at being first.
const line_ups: List<List<Role>> = [[:farmer, :mill], [:mill, :farmer]]

// This fails if a user can see or change what's another's, or use what's only for managers. It
// finds each export by itself.
test "each route keeps users apart" with scenarios {
  set_time_limit(5m)
  line_up = each(line_ups)
  access_test.run(play, name => set_up_open_market(name, line_up), [
    :shared("/_calls/account/join"),
    :shared("/_calls/reset/*"),
    :shared("/_calls/depots/list"),
    :shared("/_calls/fees/current"),
    :shared("/_calls/prices/*"),
    :shared_input("POST /_calls/orders/place", "depot_id"),  // Any farmer may use any depot.
    :shared_input("POST /_calls/orders/change", "depot_id"),
    :untested("/_calls/trades/*"),   // These need a closed market, so the next test has them.
    :untested("/_calls/notices/*"),  // It has these too.
  ])
}

test "each route keeps traders apart once their markets have closed" with scenarios {
  set_time_limit(5m)
  line_up = each(line_ups)
  access_test.run(play, name => set_up_closed_market(name, line_up), [
    :shared("/_calls/prices/*"),
    // The test above has these.
    :untested("/_calls/account/*"),
    :untested("/_calls/closing/*"),
    :untested("/_calls/depots/*"),
    :untested("/_calls/fees/*"),
    :untested("/_calls/orders/*"),
    :untested("/_calls/people/*"),
    :untested("/_calls/reset/*"),
  ])
}

// This is called for each of two customers, on one server. If the test can't make an export work,
// it prints a line to add here, and a release waits for that.
fn set_up_open_market(name: Str, trading_roles: [Role]) -> Customer {
  (signed_out, manager) = (joined("old-{name}"), signed_in("manager"))
  expect signed_out.post("/_calls/sign_out", "").status() == 204
  (old_manager, old_manager_id) = invited("left-{name}", :manager)
  market = manager.send(Server.closing.desk()).market
  depot_id = add_depot(old_manager, "{name} siding", 4)
  change_depot(old_manager, depot_id, depot => depot.hauling = 5)
  set_fee(old_manager, 2)
  traders = trading_roles.map(role => with_order("{role.name}-{name}", role, depot_id, market))
  Customer {
    people: traders.map(it => copy it.0),
    staff: [copy manager, copy old_manager],  // They may see every user's data.
    staff_only: [
      "/_calls/people/*", "/_calls/settlement/*", "/_calls/closing/*", "/_calls/depots/add",
      "/_calls/depots/update", "/_calls/fees/update",
    ],
    refused: [(signed_out, "/_calls/account/my_name"), newcomer(name)],
    leavers: (traders + [(old_manager, old_manager_id)]).map(((leaver, id)) => {
      seen = seen_as(leaver.send(Server.account.my_role()))
      (leaver, manager.new_call(Server.people.set_disabled(id, seen, true)))
    }),
  }
}

// The same people, once they've traded in a market of their own, and each has a notice.
fn set_up_closed_market(name: Str, trading_roles: [Role]) -> Customer {
  customer = set_up_open_market(name, trading_roles)
  manager = customer.staff[0]
  manager.send(close_today(manager.send(Server.closing.desk()).market))
  wait(24h)

  market = manager.send(Server.closing.desk()).market
  depot_id = add_depot(manager, "{name} spur", 4)
  for i, role in trading_roles {
    _ = customer.people[i].send(order_as(role, depot_id, market: market))
    for new_role in [Role.manager, role] {
      decide_about("{role.name}-{name}", manager, :make(new_role))
    }
  }

  // No route for a closed market takes an id for a leaver to try.
  Customer { ..customer, leavers: [] }
}

// Returns a new trader who has an order in the market, and their account's id.
fn with_order(name: Str, role: Role, depot_id: Str, market: Int) -> (TestClient, Text) {
  (trader, id) = invited(name, role)
  _ = trader.send(order_as(role, depot_id, market: market, until: market_date(Clock.now())))
  _ = trader.send(resize(open_orders(trader)[0], 12))
  (trader, id)
}

// Someone who is waiting to be let in, and the routes that have to refuse them. That's all but
// their own account's, so it takes in any export that's added later.
fn newcomer(name: Str) -> (TestClient, Text) {
  (
    joined("new-{name}"),
    "/_calls/* except /_calls/account/* /_calls/reset/* /_calls/session /_calls/sign_out",
  )
}
