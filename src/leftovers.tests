// The buttons that enter lapsed tons again.
import calls { Edit, Seen }
import test_tabs { BrowserTab, css }
import server/scenarios { kill, start, wait }
import ./co_op { CoOp, bid, close_today, march, offer, open_orders }
import ./main { play }
import ./orders { OwnOrder, Terms }
import ./trades

with scenarios, test_tabs

// Which of the first screen's outcomes have a button.
fn buttons(tab: BrowserTab) -> List<Bool> {
  rows = tab.count(css(".outcomes li"))
  List.filled_by(rows, row => tab.is_visible(button_of(row)))
}

fn button_of(row: Int) -> Text { css(".outcomes li:nth-child({row + 1}) button") }

fn offer_again_from_rosetown(tab: BrowserTab) {
  tab.click(button_of(0))
  tab.type("From depot", "Rosetown")
  tab.click("Place offer")
}

test "lapsed wheat that's offered again from another depot is sold once" {
  set_time_limit(2m)
  play(() => {
    co_op = CoOp()
    CoOp { manager, ann, max, biggar, .. } = co_op
    _ = ann.send(offer(biggar, 100, 200))
    co_op.close_day()
    tab = ann.open_tab("/")
    expect tab.is_visible("Offer 100 t again")
    offer_again_from_rosetown(tab)
    expect buttons(tab) == [false]

    kill()
    start([])
    phone = ann.open_tab("/", browser: "phone")
    expect buttons(phone) == [false]
    phone.click("Change 100 t at $200.00")
    phone.type("Quantity in tons", "60")
    phone.click("Save")
    expect buttons(phone) == [false]
    for step in ["Withdraw 60 t at $200.00", "Withdraw it"] { phone.click(step) }
    expect phone.is_visible("Offer 100 t again")

    offer_again_from_rosetown(phone)
    _ = max.send(bid(250, 225, market: 2))
    manager.send(close_today(2))
    expect ann.send(Server.trades.latest()).map(it => (it.price, it.filled, it.amount))
      == [(225, 100, 21_250)]
  })
}

test "an order stands for the tons whose button placed it, and not for those that it looks like" {
  play(() => {
    co_op = CoOp()
    for depot in [co_op.biggar, co_op.rosetown] { _ = co_op.ann.send(offer(depot, 100, 200)) }
    co_op.close_day()
    tab = co_op.ann.open_tab("/")
    offer_again_from_rosetown(tab)
    expect tab.texts(css(".outcomes strong"))
      == ["Sold none of 100 t from Biggar", "Sold none of 100 t from Rosetown"]
    expect buttons(tab) == [false, true]
  })
}

test "a second form for the same lapsed tons is refused, with the reason" {
  play(() => {
    co_op = CoOp()
    _ = co_op.max.send(bid(80, 150))
    co_op.close_day()
    (desk, phone) = (co_op.max.open_tab("/"), co_op.max.open_tab("/", browser: "phone"))
    for tab in [desk, phone] { tab.click("Bid for 80 t again") }
    desk.type("Quantity in tons", "50")
    desk.click("Place bid")
    wait(5s)
    phone.click("Place bid")
    expect open_orders(co_op.max).map(it => it.terms.tons) == [50]
    expect phone.has_text(
      css("dialog"),
      "You've already entered these tons again. Change or withdraw that bid instead.",
    )
  })
}

// ## Drawn steps

// Ann's lapsed offers are 100 t from each siding, in this order. So what she enters often looks
// like the other one.
type Siding = biggar | rosetown

data Typed { siding: Siding, is_halved: Bool }

// Each names the lapsed offer whose button, or whose button's order, it's about.
type Step =
  | enter(Siding, Typed)
  | enter_on_both(Siding, Typed)
  | change(Siding, Typed)
  | withdraw(Siding)

type Steps = List<Step> where it.size <= 6

fn Typed.tons(self) -> Int {
  if @is_halved { 50 } else { 100 }
}

fn Typed.place_in(self, tab: BrowserTab) {
  tab.type("From depot", if @siding is :biggar { "Biggar" } else { "Rosetown" })
  tab.type("Quantity in tons", "{@tons()}")
  tab.click("Place offer")
}

// `entered` has the id of the open order that each button has placed, by Siding.
data Farm { co_op: CoOp, desk: BrowserTab, phone: BrowserTab, entered: List<Text?> = [none, none] }

fn Farm.order_for(self, lapsed: Siding) -> OwnOrder? {
  open_orders(@co_op.ann).first_where(it => it.id == @entered[Int(lapsed)])
}

fn Farm.apply(edit self, step: Step) {
  match step {
    :enter(lapsed, typed) | :enter_on_both(lapsed, typed) if @order_for(lapsed) is none => {
      tabs: List<BrowserTab> = if step is :enter(_, _) { [@desk] } else { [@desk, @phone] }
      for tab in tabs { tab.click(button_of(Int(lapsed))) }
      for tab in tabs { typed.place_in(tab) }
      if @phone.is_visible("Cancel") { @phone.click("Cancel") }
      @entered[Int(lapsed)] = open_orders(@co_op.ann).last()?.id
    }
    :change(lapsed, typed) if @order_for(lapsed) is some(order) => {
      depot_id = if typed.siding is :biggar { @co_op.biggar } else { @co_op.rosetown }
      terms = Terms { depot_id, tons: typed.tons(), limit: 210, last_day: march(9) }
      _ = @co_op.ann.send(Server.orders.change(2, order.id, Edit.of(order.terms, terms)))
    }
    :withdraw(lapsed) if @order_for(lapsed) is some(order) => {
      @co_op.ann.send(Server.orders.withdraw(Seen.of(order)))
      @entered[Int(lapsed)] = none
    }
    else => {}
  }
}

test "lapsed tons have their button or else one open order, whatever is typed on either device" (
  first: (Siding, Typed),
  steps: Steps,
) {
  set_time_limit(5m)
  play(() => {
    co_op = CoOp()
    CoOp { manager, ann, biggar, rosetown, .. } = co_op
    for depot in [biggar, rosetown] { _ = ann.send(offer(depot, 100, 200)) }
    manager.send(close_today(1))
    var farm = Farm { co_op, desk: ann.open_tab("/"), phone: ann.open_tab("/", browser: "phone") }
    for step in [Step.enter(first.0, first.1)] + steps {
      farm.apply(step)
      wait(3s)
      expect open_orders(ann).size == farm.entered.count(it => it is not none)
      for tab in [farm.desk, farm.phone] {
        expect buttons(tab) == farm.entered.map(it => it is none)
      }
    }
  })
}
