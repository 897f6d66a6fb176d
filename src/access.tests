import server/access_test { Customer }
import server/scenarios { TestClient, anonymous, wait }
import server/two_worlds
import ./account { joined, signed_in }
import ./co_op { CoOp, bid, offer, open_orders, order_as }
import ./depots { add_depot, change_depot }
import ./main { play }
import ./orders { resize }
import ./people { invited }
import ./closing
import ./roles { Role }

// Each of an access test's two customers is a farmer and a mill. The test works mostly from the
// first one's records, so each gets a turn at being first.
const line_ups: List<List<Role>> = [[:farmer, :mill], [:mill, :farmer]]

// This fails if a user can see or change what's another's, or use what's only for managers. It
// finds each export by itself.
test "each route keeps users apart" with scenarios {
  set_time_limit(5m)
  line_up = each(line_ups)
  access_test.run(play, name => set_up_open_market(name, line_up), [
    :shared("/_calls/account/join"),
    :shared("/_calls/reset/*"),
    :shared("/_calls/depots/list"),
    :shared("/_calls/prices/*"),
    :shared_input("POST /_calls/orders/place", "depot_id"),  // Any farmer may use any depot.
    :shared_input("POST /_calls/orders/change", "depot_id"),
    :untested("/_calls/trades/*"),  // These need a closed market, so the next test has them.
  ])
}

test "each route keeps traders apart once their markets have closed" with scenarios {
  set_time_limit(5m)
  line_up = each(line_ups)
  access_test.run(play, name => set_up_closed_market(name, line_up), [
    :shared("/_calls/prices/*"),
    // The test above has these.
    :untested("/_calls/account/*"),
    :untested("/_calls/closing/*"),
    :untested("/_calls/depots/*"),
    :untested("/_calls/orders/*"),
    :untested("/_calls/people/*"),
    :untested("/_calls/reset/*"),
  ])
}

// The tests above let a `:shared` route send anything. This one plays a scene twice, changing only
// a secret, and fails if any route then sends an outsider something different.
test "only a manager can tell what a member's email address is" with scenarios {
  set_time_limit(5m)
  two_worlds.run(play, worlds => {
    (manager, (bo, _)) = (signed_in("manager"), invited("bo"))
    _ = worlds.secretly_either(
      owner: manager,
      outsiders: [bo, anonymous()],
      () => manager.post_call(Server.people.invite("Ann", "ann@example.com", :farmer)),
      () => manager.post_call(Server.people.invite("Ann", "amy@example.com", :farmer)),
    )
  })
}

test "no trader can tell whether another has an order" with scenarios {
  set_time_limit(5m)
  two_worlds.run(play, worlds => {
    CoOp { ann, bo, max, biggar, .. } = CoOp()
    _ = worlds.secretly(
      owner: ann,
      outsiders: [bo, max, anonymous()],
      () => ann.post_call(offer(biggar, 10, 200)),
    )
    _ = bo.send(offer(biggar, 10, 200))
    _ = max.send(bid(10, 220))
  })
}

test "a manager can't tell what's in an open order" with scenarios {
  set_time_limit(5m)
  two_worlds.run(play, worlds => {
    CoOp { manager, ann, biggar, rosetown, .. } = CoOp()

    // With today's close used up, the manager can't trade the order to find out.
    manager.send(Server.closing.close(1))
    _ = worlds.secretly_either(
      owner: ann,
      outsiders: [manager],
      () => ann.post_call(offer(biggar, 10, 200, market: 2)),
      () => ann.post_call(offer(rosetown, 75, 310, market: 2)),
    )
  })
}

test "an order that didn't trade or set the price stays secret after the close" with scenarios {
  set_time_limit(5m)
  two_worlds.run(play, worlds => {
    CoOp { manager, ann, bo, max, biggar, rosetown } = CoOp()
    _ = worlds.secretly_either(
      owner: ann,
      outsiders: [manager, max],
      () => ann.post_call(offer(biggar, 10, 300)),
      () => ann.post_call(offer(rosetown, 75, 310)),
    )
    _ = bo.send(offer(biggar, 10, 200))
    _ = max.send(bid(10, 220))
    manager.send(Server.closing.close(1))
  })
}

// This is called for each of two customers, on one server. If the test can't make an export work,
// it prints a line to add here, and a release waits for that.
fn set_up_open_market(name: Str, trading_roles: [Role]) -> Customer {
  (signed_out, manager) = (joined("old-{name}"), signed_in("manager"))
  expect signed_out.post("/_calls/sign_out", "").status() == 204
  (old_manager, old_manager_id) = invited("left-{name}", :manager)
  market = manager.send(Server.closing.desk()).market
  depot_id = add_depot(old_manager, "{name} siding", 4)
  change_depot(old_manager, depot_id, depot => depot.hauling = 5)
  traders = trading_roles.map(role => with_order("{role.name}-{name}", role, depot_id, market))
  Customer {
    people: traders.map(it => copy it.0),
    staff: [copy manager, copy old_manager],  // They may see every user's data.
    staff_only: [
      "/_calls/people/*", "/_calls/settlement/*", "/_calls/closing/*", "/_calls/depots/add",
      "/_calls/depots/update",
    ],
    refused: [(signed_out, "/_calls/account/my_name"), newcomer(name)],
    leavers: (traders + [(old_manager, old_manager_id)]).map(
      ((leaver, id)) => (leaver, manager.new_call(Server.people.set_disabled(id, true)))
    ),
  }
}

// The same people, once they've traded in a market of their own.
fn set_up_closed_market(name: Str, trading_roles: [Role]) -> Customer {
  customer = set_up_open_market(name, trading_roles)
  manager = customer.staff[0]
  manager.send(Server.closing.close(manager.send(Server.closing.desk()).market))
  wait(24h)

  // No route for a closed market takes an id for a leaver to try.
  Customer { ..customer, leavers: [] }
}

// Returns a new trader who has an order in the market, and their account's id.
fn with_order(name: Str, role: Role, depot_id: Str, market: Int) -> (TestClient, Text) {
  (trader, id) = invited(name, role)
  _ = trader.send(order_as(role, depot_id, market: market))
  _ = trader.send(resize(open_orders(trader)[0], 12))
  (trader, id)
}

// Someone who is waiting to be let in, and the routes that have to refuse them. That's all but
// their own account's, so it takes in any export that's added later.
fn newcomer(name: Str) -> (TestClient, Text) {
  (
    joined("new-{name}"),
    "/_calls/* except /_calls/account/* /_calls/reset/* /_calls/session /_calls/sign_out",
  )
}
