// The buttons that enter lapsed tons again.
import calls { Edit, ExportCall, Seen }
import tasks
import test_tabs { BrowserTab, css }
import time
import server/scenarios { TestClient, kill, start, wait }
import ./co_op { CoOp, bid, close_today, march, offer, open_orders }
import ./depots { change_depot }
import ./main { play }
import ./orders { OwnOrder, Terms, resize }
import ./people { decide_about }
import ./roles { Role }
import ./trades

with scenarios, test_tabs

// Which of the first screen's outcomes have a button.
fn buttons(tab: BrowserTab) -> List<Bool> {
  rows = tab.count(css(".outcomes li"))
  List.filled_by(rows, row => tab.is_visible(button_of(row)))
}

fn button_of(row: Int) -> Text { css(".outcomes li:nth-child({row + 1}) button") }

fn offer_again_from_rosetown(tab: BrowserTab) {
  tab.click(button_of(0))
  tab.type("From depot", "Rosetown")
  tab.click("Place offer")
}

test "lapsed wheat that's offered again from another depot is sold once" {
  set_time_limit(2m)
  play(() => {
    co_op = CoOp()
    CoOp { manager, ann, max, biggar, .. } = co_op
    _ = ann.send(offer(biggar, 100, 200))
    co_op.close_day()
    tab = ann.open_tab("/")
    expect tab.is_visible("Offer 100 t again")
    offer_again_from_rosetown(tab)
    expect buttons(tab) == [false]

    kill()
    start([])
    phone = ann.open_tab("/", browser: "phone")
    expect buttons(phone) == [false]
    phone.click("Change 100 t at $200.00")
    phone.type("Quantity in tons", "60")
    phone.click("Save")
    expect buttons(phone) == [false]
    for step in ["Withdraw 60 t at $200.00", "Withdraw it"] { phone.click(step) }
    expect phone.is_visible("Offer 100 t again")

    offer_again_from_rosetown(phone)
    _ = max.send(bid(250, 225, market: 2))
    manager.send(close_today(2))
    expect ann.send(Server.trades.latest()).map(it => (it.price, it.filled, it.amount))
      == [(225, 100, 21_250)]
  })
}

test "an order stands for the tons whose button placed it, and not for those that it looks like" {
  play(() => {
    co_op = CoOp()
    for depot in [co_op.biggar, co_op.rosetown] { _ = co_op.ann.send(offer(depot, 100, 200)) }
    co_op.close_day()
    tab = co_op.ann.open_tab("/")
    offer_again_from_rosetown(tab)
    expect tab.texts(css(".outcomes strong"))
      == ["Sold none of 100 t from Biggar", "Sold none of 100 t from Rosetown"]
    expect buttons(tab) == [false, true]
  })
}

test "a second form for the same lapsed tons is refused, with the reason" {
  play(() => {
    co_op = CoOp()
    _ = co_op.max.send(bid(80, 150))
    co_op.close_day()
    (desk, phone) = (co_op.max.open_tab("/"), co_op.max.open_tab("/", browser: "phone"))
    for tab in [desk, phone] { tab.click("Bid for 80 t again") }
    desk.type("Quantity in tons", "50")
    desk.click("Place bid")
    wait(5s)
    phone.click("Place bid")
    expect open_orders(co_op.max).map(it => it.terms.tons) == [50]
    expect phone.has_text(
      css("dialog"),
      "You've already entered these tons again. Change or withdraw that bid instead.",
    )
  })
}

test "an order from a blank form stands for lapsed tons just while it has their depot and size" {
  play(() => {
    CoOp { manager, ann, biggar, rosetown, .. } = CoOp()
    _ = ann.send(offer(biggar, 100, 200))
    manager.send(close_today(1))
    _ = ann.send(offer(rosetown, 100, 200, market: 2))
    expect buttons(ann.open_tab("/")) == [true]
    _ = ann.send(offer(biggar, 100, 190, market: 2))
    expect buttons(ann.open_tab("/")) == [false]
    _ = ann.send(resize(open_orders(ann)[1], 60))
    expect buttons(ann.open_tab("/")) == [true]
  })
}

test "a button's order counts toward a trader's 20, and the button stays until it's placed" {
  play(() => {
    CoOp { manager, max, .. } = CoOp()
    _ = max.send(bid(80, 150))
    manager.send(close_today(1))
    for _ in 0..20 { _ = max.send(bid(1, 150, market: 2)) }
    tab = max.open_tab("/")
    for step in ["Bid for 80 t again", "Place bid"] { tab.click(step) }
    expect tab.has_text(
      css("dialog"),
      "You already have 20 orders in this market. Change one of those.",
    )
    tab.click("Cancel")
    expect buttons(tab) == [true]

    max.send(Server.orders.withdraw(Seen.of(open_orders(max)[0])))
    for step in ["Bid for 80 t again", "Place bid"] { tab.click(step) }
    expect open_orders(max).size == 20 and buttons(tab) == [false]
  })
}

// ## The server's part

fn bid_again(lapsed_id: Str, market: Int = 2, until: time.Date? = none) -> ExportCall<Text> {
  terms = Terms { depot_id: none, tons: 10, limit: 150, last_day: until }
  Server.orders.place(market, terms, stands_for: Text(lapsed_id))
}

fn has_nothing_to_enter(trader: TestClient, order: ExportCall<Text>) -> Bool {
  _ = trader.send(order) catch refusal {
    return refusal.message == "Those tons can't be entered again."
  }

  false
}

test "only a trader's own lapsed tons can be entered again, and on their own side" {
  play(() => {
    CoOp { manager, ann, max, biggar, .. } = CoOp()
    _ = ann.send(offer(biggar, 10, 200))
    anns_lapsed = ann.send(offer(biggar, 10, 300))
    (filled, carried) = (max.send(bid(10, 220)), max.send(bid(10, 150, until: march(5))))
    lapsed = max.send(bid(10, 150))
    manager.send(close_today(1))
    open = max.send(bid(10, 150, market: 2))
    for id in [filled, carried, open, anns_lapsed, ""] {
      expect has_nothing_to_enter(max, bid_again(id))
    }

    decide_about("ann", manager, :make(:mill))
    expect has_nothing_to_enter(ann, bid_again(anns_lapsed))
    expect not has_nothing_to_enter(max, bid_again(lapsed))
  })
}

test "tons that lapsed by expiring or by a pause can be entered again" {
  play(() => {
    CoOp { manager, ann, max, biggar, rosetown, .. } = CoOp()
    expired = max.send(bid(10, 150, until: march(1)))
    stopped = ann.send(offer(biggar, 10, 200, until: march(5)))
    change_depot(manager, biggar, depot => depot.is_taking_offers = false)
    wait(24h)
    manager.send(close_today(1))
    _ = max.send(bid_again(expired))
    _ = ann.send(
      Server.orders.place(
        2,
        Terms { depot_id: rosetown, tons: 10, limit: 200 },
        stands_for: stopped,
      )
    )
    for trader in [ann, max] { expect buttons(trader.open_tab("/")) == [false] }
  })
}

test "tons aren't entered again once their order has been through a close, whatever came of it" {
  until: time.Date? = each(none, some(march(5)))
  play(() => {
    co_op = CoOp()
    lapsed = co_op.max.send(bid(10, 150))
    co_op.close_day()
    _ = co_op.max.send(bid_again(lapsed, until: until))
    co_op.close_day()
    expect has_nothing_to_enter(co_op.max, bid_again(lapsed, market: 3))
    expect buttons(co_op.max.open_tab("/")) == [until is none]
  })
}

test "an expired order still stands for its tons, and one that a manager has withdrawn doesn't" {
  play(() => {
    co_op = CoOp()
    lapsed = co_op.max.send(bid(10, 150))
    co_op.close_day()
    _ = co_op.max.send(bid_again(lapsed, until: march(2)))
    wait(24h)
    expect co_op.max.send(bid_again(lapsed)) fails e and e.message.contains("already entered")
    for role in [Role.farmer, Role.mill] { decide_about("max", co_op.manager, :make(role)) }
    expect buttons(co_op.max.open_tab("/")) == [true]
    expect not has_nothing_to_enter(co_op.max, bid_again(lapsed))
  })
}

test "of three forms for the same tons that are sent at once, one is placed" {
  set_time_limit(2m)
  play(() => {
    CoOp { manager, max, .. } = CoOp()
    lapsed = max.send(bid(10, 150))
    manager.send(close_today(1))
    replies = simulate(only: [], () => tasks.map_index(3, _ => max.post_call(bid_again(lapsed))))
    expect replies.map(it => it.status()).sorted() == [200, 400, 400] and open_orders(max).size == 1
  })
}

test "a form whose reply is lost isn't refused as its own second" {
  play(() => {
    CoOp { manager, max, .. } = CoOp()
    _ = max.send(bid(10, 150))
    manager.send(close_today(1))
    tab = max.open_tab("/")
    tab.click("Bid for 10 t again")
    tab.set_network(:lost_reply(1))
    tab.click("Place bid")
    wait(45s)
    expect open_orders(max).size == 1 and not tab.is_visible("Place bid")
  })
}

// ## Drawn steps

// Ann's lapsed offers are 100 t from each siding, in this order. So what she enters often looks
// like the other one.
type Siding = biggar | rosetown

data Typed { siding: Siding, is_halved: Bool }

// Each names the lapsed offer whose button, or whose button's order, it's about.
type Step =
  | enter(Siding, Typed)
  | enter_on_both(Siding, Typed)
  | change(Siding, Typed)
  | withdraw(Siding)

type Steps = List<Step> where it.size <= 6

fn Typed.tons(self) -> Int {
  if @is_halved { 50 } else { 100 }
}

fn Typed.place_in(self, tab: BrowserTab) {
  tab.type("From depot", if @siding is :biggar { "Biggar" } else { "Rosetown" })
  tab.type("Quantity in tons", "{@tons()}")
  tab.click("Place offer")
}

// `entered` has the id of the open order that each button has placed, by Siding.
data Farm { co_op: CoOp, desk: BrowserTab, phone: BrowserTab, entered: List<Text?> = [none, none] }

fn Farm.order_for(self, lapsed: Siding) -> OwnOrder? {
  open_orders(@co_op.ann).first_where(it => it.id == @entered[Int(lapsed)])
}

fn Farm.apply(edit self, step: Step) {
  match step {
    :enter(lapsed, typed) | :enter_on_both(lapsed, typed) if @order_for(lapsed) is none => {
      tabs: List<BrowserTab> = if step is :enter(_, _) { [@desk] } else { [@desk, @phone] }
      for tab in tabs { tab.click(button_of(Int(lapsed))) }
      for tab in tabs { typed.place_in(tab) }
      if @phone.is_visible("Cancel") { @phone.click("Cancel") }
      @entered[Int(lapsed)] = open_orders(@co_op.ann).last()?.id
    }
    :change(lapsed, typed) if @order_for(lapsed) is some(order) => {
      depot_id = if typed.siding is :biggar { @co_op.biggar } else { @co_op.rosetown }
      terms = Terms { depot_id, tons: typed.tons(), limit: 210, last_day: march(9) }
      _ = @co_op.ann.send(Server.orders.change(2, order.id, Edit.of(order.terms, terms)))
    }
    :withdraw(lapsed) if @order_for(lapsed) is some(order) => {
      @co_op.ann.send(Server.orders.withdraw(Seen.of(order)))
      @entered[Int(lapsed)] = none
    }
    else => {}
  }
}

test "lapsed tons have their button or else one open order, whatever is typed on either device" (
  first: (Siding, Typed),
  steps: Steps,
) {
  set_time_limit(5m)
  play(() => {
    co_op = CoOp()
    CoOp { manager, ann, biggar, rosetown, .. } = co_op
    for depot in [biggar, rosetown] { _ = ann.send(offer(depot, 100, 200)) }
    manager.send(close_today(1))
    var farm = Farm { co_op, desk: ann.open_tab("/"), phone: ann.open_tab("/", browser: "phone") }
    for step in [Step.enter(first.0, first.1)] + steps {
      farm.apply(step)
      wait(3s)
      expect open_orders(ann).size == farm.entered.count(it => it is not none)
      for tab in [farm.desk, farm.phone] {
        expect buttons(tab) == farm.entered.map(it => it is none)
      }
    }
  })
}
