import tasks
import test_tabs { css }
import server/scenarios { TestClient, anonymous, becomes_true }
import ../share/amounts { Dollars, Limit }
import ./account { joined, signed_in }
import ./co_op { CoOp, bid, close_today, offer }
import ./main { play }
import ./people { invited }
import ./prices

with scenarios, test_tabs

pub fn set_fee(manager: TestClient, fee: Fee) {
  _ = manager.send(Server.fees.update(Edit.of(fee_for(manager), fee)))
}

fn fee_for(member: TestClient) -> Fee { member.send(Server.fees.current()) }

// ## Setting it

test "the fee starts at $0, the manager changes it, and a farmer's screen follows" {
  play(() => {
    CoOp { manager, ann, .. } = CoOp()
    (office, farm) = (manager.open_tab("/depots"), ann.open_tab("/depots"))
    expect farm.texts(css("#fee")) == ["The fee is $0.00 a ton"]
    expect not farm.is_visible("Change the fee")

    for (typed, shown) in [("100", "$100.00"), ("1.25", "$1.25"), ("0", "$0.00")] {
      office.click("Change the fee")
      office.type("Fee on each ton sold", typed)
      office.click("Save")
      expect becomes_true(5s, () => farm.is_visible("The fee is {shown} a ton"))
    }
  })
}

test "a fee that's out of range, or not in whole cents, is refused by the form and by the server" {
  play(() => {
    manager = signed_in("manager")
    office = manager.open_tab("/depots")
    office.click("Change the fee")
    for wrong in ["-1", "100.01", "1.005"] {
      office.type("Fee on each ton sold", wrong)
      office.click("Save")
      expect office.attribute("Fee on each ton sold", "aria-invalid") == "true"
      expect status_of_setting(manager, wrong) == 400 and fee_for(manager) == 0
    }

    expect status_of_setting(manager, "1.01") == 200 and fee_for(manager) == 1.01
  })
}

// Sends what a Fee couldn't hold.
fn status_of_setting(manager: TestClient, number: Str) -> Int {
  manager.post("/_calls/fees/update", `{"change": {"was": 0, "now": ` + number + "}}").status()
}

test "traders see the fee but can't change it, and a newcomer or a visitor can do neither" {
  play(() => {
    CoOp { manager, ann, max, .. } = CoOp()
    set_fee(manager, 2)
    waiver = Server.fees.update(Edit<Fee>.of(2, 0))
    for trader in [ann, max] {
      expect trader.open_tab("/depots").is_visible("The fee is $2.00 a ton")
      expect trader.send(waiver) fails e and e.kind is :forbidden
    }

    newcomer = joined("cy")
    expect fee_for(newcomer) fails e and e.kind is :forbidden
    expect newcomer.send(waiver) fails e and e.kind is :forbidden
    expect fee_for(anonymous()) fails e and e.kind is :signed_out
    expect anonymous().send(waiver) fails e and e.kind is :signed_out
    expect fee_for(manager) == 2
  })
}

test "of two managers who change the fee at once, one is refused" {
  set_time_limit(5m)
  play(() => {
    (manager, (deputy, _)) = (signed_in("manager"), invited("deputy", :manager))
    (first, second) = simulate(
      only: [],
      () => tasks.all(
        () => manager.post_call(Server.fees.update(Edit<Fee>.of(0, 2))),
        () => deputy.post_call(Server.fees.update(Edit<Fee>.of(0, 3))),
      ),
    )

    expect (first.status() == 200) != (second.status() == 200)
    expect fee_for(manager) == if first.status() == 200 { 2 } else { 3 }
  })
}

// ## At the close

// Ann's limit, her hauling and the fee come to $207.
const bids_and_prices: List<(Limit, Dollars?)> = [(206.99, none), (207, 207), (225, 216)]

test "a fee that's set after an offer is in leaves its farmer out and not short" {
  (most, price) = each(bids_and_prices)
  play(() => {
    CoOp { manager, ann, max, biggar, .. } = CoOp()
    _ = ann.send(offer(biggar, 100, 200))
    _ = max.send(bid(100, most))
    set_fee(manager, 2)
    manager.send(close_today(1))
    expect ann.send(Server.prices.closed_market(1)).day.price == price
  })
}
