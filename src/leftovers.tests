// The buttons that enter lapsed tons again.
import test_tabs { BrowserTab, css }
import server/scenarios { kill, start, wait }
import ./co_op { CoOp, bid, close_today, offer, open_orders }
import ./main { play }
import ./trades

with scenarios, test_tabs

// Which of the first screen's outcomes have a button.
fn buttons(tab: BrowserTab) -> List<Bool> {
  rows = tab.count(css(".outcomes li"))
  List.filled_by(rows, row => tab.is_visible(button_of(row)))
}

fn button_of(row: Int) -> Text { css(".outcomes li:nth-child({row + 1}) button") }

fn offer_again_from_rosetown(tab: BrowserTab) {
  tab.click(button_of(0))
  tab.type("From depot", "Rosetown")
  tab.click("Place offer")
}

test "lapsed wheat that's offered again from another depot is sold once" {
  set_time_limit(2m)
  play(() => {
    co_op = CoOp()
    CoOp { manager, ann, max, biggar, .. } = co_op
    _ = ann.send(offer(biggar, 100, 200))
    co_op.close_day()
    tab = ann.open_tab("/")
    expect tab.is_visible("Offer 100 t again")
    offer_again_from_rosetown(tab)
    expect buttons(tab) == [false]

    kill()
    start([])
    phone = ann.open_tab("/", browser: "phone")
    expect buttons(phone) == [false]
    phone.click("Change 100 t at $200.00")
    phone.type("Quantity in tons", "60")
    phone.click("Save")
    expect buttons(phone) == [false]
    for step in ["Withdraw 60 t at $200.00", "Withdraw it"] { phone.click(step) }
    expect phone.is_visible("Offer 100 t again")

    offer_again_from_rosetown(phone)
    _ = max.send(bid(250, 225, market: 2))
    manager.send(close_today(2))
    expect ann.send(Server.trades.latest()).map(it => (it.price, it.filled, it.amount))
      == [(225, 100, 21_250)]
  })
}

test "an order stands for the tons whose button placed it, and not for those that it looks like" {
  play(() => {
    co_op = CoOp()
    for depot in [co_op.biggar, co_op.rosetown] { _ = co_op.ann.send(offer(depot, 100, 200)) }
    co_op.close_day()
    tab = co_op.ann.open_tab("/")
    offer_again_from_rosetown(tab)
    expect tab.texts(css(".outcomes strong"))
      == ["Sold none of 100 t from Biggar", "Sold none of 100 t from Rosetown"]
    expect buttons(tab) == [false, true]
  })
}

test "a second form for the same lapsed tons is refused, with the reason" {
  play(() => {
    co_op = CoOp()
    _ = co_op.max.send(bid(80, 150))
    co_op.close_day()
    (desk, phone) = (co_op.max.open_tab("/"), co_op.max.open_tab("/", browser: "phone"))
    for tab in [desk, phone] { tab.click("Bid for 80 t again") }
    desk.type("Quantity in tons", "50")
    desk.click("Place bid")
    wait(5s)
    phone.click("Place bid")
    expect open_orders(co_op.max).map(it => it.terms.tons) == [50]
    expect phone.has_text(
      css("dialog"),
      "You've already entered these tons again. Change or withdraw that bid instead.",
    )
  })
}
