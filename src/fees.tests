import tasks
import test_tabs { css }
import server/scenarios { TestClient, anonymous, becomes_true }
import ../share/amounts { Dollars, Limit }
import ./account { joined, signed_in }
import ./co_op { CoOp, bid, close_today, downloaded_rows, offer }
import ./main { play }
import ./people { invited }
import ./prices

with scenarios, test_tabs

pub fn set_fee(manager: TestClient, fee: Fee) {
  _ = manager.send(Server.fees.update(Edit.of(fee_for(manager), fee)))
}

fn fee_for(member: TestClient) -> Fee { member.send(Server.fees.current()) }

// ## Setting it

test "the fee starts at $0, the manager changes it, and a farmer's screen follows" {
  play(() => {
    CoOp { manager, ann, .. } = CoOp()
    (office, farm) = (manager.open_tab("/depots"), ann.open_tab("/depots"))
    expect farm.texts(css("#fee")) == ["The fee is $0.00 a ton"]
    expect not farm.is_visible("Change the fee")

    for (typed, shown) in [("100", "$100.00"), ("1.25", "$1.25"), ("0", "$0.00")] {
      office.click("Change the fee")
      office.type("Fee on each ton sold", typed)
      office.click("Save")
      expect becomes_true(5s, () => farm.is_visible("The fee is {shown} a ton"))
    }
  })
}

test "a fee that's out of range, or not in whole cents, is refused by the form and by the server" {
  play(() => {
    manager = signed_in("manager")
    office = manager.open_tab("/depots")
    office.click("Change the fee")
    for wrong in ["-1", "100.01", "1.005"] {
      office.type("Fee on each ton sold", wrong)
      office.click("Save")
      expect office.attribute("Fee on each ton sold", "aria-invalid") == "true"
      expect status_of_setting(manager, wrong) == 400 and fee_for(manager) == 0
    }

    expect status_of_setting(manager, "1.01") == 200 and fee_for(manager) == 1.01
  })
}

// Sends what a Fee couldn't hold.
fn status_of_setting(manager: TestClient, number: Str) -> Int {
  manager.post("/_calls/fees/update", `{"change": {"was": 0, "now": ` + number + "}}").status()
}

test "traders see the fee but can't change it, and a newcomer or a visitor can do neither" {
  play(() => {
    CoOp { manager, ann, max, .. } = CoOp()
    set_fee(manager, 2)
    waiver = Server.fees.update(Edit<Fee>.of(2, 0))
    for trader in [ann, max] {
      expect trader.open_tab("/depots").is_visible("The fee is $2.00 a ton")
      expect trader.send(waiver) fails e and e.kind is :forbidden
    }

    newcomer = joined("cy")
    expect fee_for(newcomer) fails e and e.kind is :forbidden
    expect newcomer.send(waiver) fails e and e.kind is :forbidden
    expect fee_for(anonymous()) fails e and e.kind is :signed_out
    expect anonymous().send(waiver) fails e and e.kind is :signed_out
    expect fee_for(manager) == 2
  })
}

test "of two managers who change the fee at once, one is refused" {
  set_time_limit(5m)
  play(() => {
    (manager, (deputy, _)) = (signed_in("manager"), invited("deputy", :manager))
    (first, second) = simulate(
      only: [],
      () => tasks.all(
        () => manager.post_call(Server.fees.update(Edit<Fee>.of(0, 2))),
        () => deputy.post_call(Server.fees.update(Edit<Fee>.of(0, 3))),
      ),
    )

    expect (first.status() == 200) != (second.status() == 200)
    expect fee_for(manager) == if first.status() == 200 { 2 } else { 3 }
  })
}

// ## At the close

// Ann's limit, her hauling and the fee come to $207.
const bids_and_prices: List<(Limit, Dollars?)> = [(206.99, none), (207, 207), (225, 216)]

test "a fee that's set after an offer is in leaves its farmer out and not short" {
  (most, price) = each(bids_and_prices)
  play(() => {
    CoOp { manager, ann, max, biggar, .. } = CoOp()
    _ = ann.send(offer(biggar, 100, 200))
    _ = max.send(bid(100, most))
    set_fee(manager, 2)
    manager.send(close_today(1))
    expect ann.send(Server.prices.closed_market(1)).day.price == price
  })
}

// With a fee of $1.25, Ann sells 40 t from Biggar and Bo 30 t from Rosetown, at $220.
fn two_depots_sold() -> CoOp {
  co_op = CoOp()
  set_fee(co_op.manager, 1.25)
  _ = co_op.ann.send(offer(co_op.biggar, 40, 200))
  _ = co_op.bo.send(offer(co_op.rosetown, 30, 190))
  _ = co_op.max.send(bid(100, 220))
  co_op.close_day()
  co_op
}

test "the sheet has each sale's fee, and totals them for each depot and for the day" {
  width = each(390, 1280)
  play(() => {
    office = two_depots_sold().manager.open_tab("/prices/1")
    office.resize(width, 2000)
    expect office.texts(css("#settlement-stats dd"))
      == ["$15,400.00", "for 70 t", "$14,737.50", "for 70 t", "$575.00", "$87.50"]
    expect office.texts(css("#sales tbody tr")) == [
      "Biggar 1 40 t $200.00 $50.00 $8,550.00",
      "ann ann@example.com 40 t $200.00 $50.00 $8,550.00",
      "Rosetown 1 30 t $375.00 $37.50 $6,187.50",
      "bo bo@example.com 30 t $375.00 $37.50 $6,187.50",
    ]

    office.click("Download")
    expect downloaded_rows(office) == [
      "Trader,Email,Trade,Depot,Tons,Hauling,Fee,Amount",
      "max,max@example.com,Bought,,70,0.00,0.00,15400.00",
      "ann,ann@example.com,Sold,Biggar,40,200.00,50.00,8550.00",
      "bo,bo@example.com,Sold,Rosetown,30,375.00,37.50,6187.50",
    ]
  })
}
