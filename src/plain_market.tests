// Plays drawn days on the real server, and on a slow, plain market that's written from NOTES.md.
// The plain one calls nothing in src/auction/, so that a slip there can't change both.
import calls { Seen }
import server/scenarios { TestClient, wait }
import ../share/amounts { Dollars }
import ./account { signed_in }
import ./auction/book { FewCents, FewTons }
import ./co_op { CoOp }
import ./depots { change_depot }
import ./main { play }
import ./notices
import ./orders { OwnOrder, Terms, resize }
import ./people { disable_and_enable, give_role, invited }
import ./roles { Role }
import ./rows { Reason }
import ./prices
import ./settlement
import ./trades

// ## The plain market

table Trader | is_farmer: Bool {
  ann        | true
  bo         | true
  max        | false
  mia        | false
}

type Siding = biggar | rosetown

// Prices are in cents. A bid's `siding` means nothing.
data PlainOrder { id: Text, trader: Trader, siding: Siding, tons: FewTons, limit: FewCents }

data PlainNotice { trader: Trader, market: Int, reason: Reason, orders: List<PlainOrder> }

// `orders` begins with the one that has stood unchanged the longest, and `notices` with the newest.
// `hauling` is by Siding.
data PlainMarket {
  orders: List<PlainOrder> = [],
  notices: List<PlainNotice> = [],
  hauling: [Int; 2] = [0, 0],
}

fn PlainMarket.take_orders(edit self, trader: Trader, market: Int, reason: Reason) {
  orders = @orders.filter(it => it.trader == trader)
  if not orders.is_empty() {
    @notices.insert(0, PlainNotice { trader, market, reason, orders })
  }

  @orders.retain(it => it.trader != trader)
}

fn PlainMarket.hauling_for(self, order: PlainOrder) -> Int {
  if order.trader.is_farmer { @hauling[Int(order.siding)] } else { 0 }
}

// How many cents a ton better than their limit a trader would do at this price.
fn PlainMarket.gain(self, order: PlainOrder, price: Int) -> Int {
  if order.trader.is_farmer {
    price - @hauling_for(order) - order.limit
  } else {
    order.limit - price
  }
}

fn PlainMarket.side(self, is_farmers: Bool) -> List<PlainOrder> {
  @orders.filter(it => it.trader.is_farmer == is_farmers)
}

fn PlainMarket.tons_gaining(self, is_farmers: Bool, price: Int, at_least: Int) -> Int {
  @side(is_farmers).filter(it => @gain(it, price) >= at_least).sum(it => it.tons)
}

fn PlainMarket.volume(self, price: Int) -> Int {
  min(@tons_gaining(true, price, 0), @tons_gaining(false, price, 0))
}

fn PlainMarket.price(self) -> Int? {
  every_price = List.filled_by(20, cents => cents)
  most = try every_price.map(price => @volume(price)).max()
  if most == 0 { return none }
  fair = every_price.filter(price => {
    @volume(price) == most and [true, false].all(side => @tons_gaining(side, price, 1) <= most)
  })

  (fair[0] + fair[fair.size - 1]).ceil_div(2)
}

fn PlainMarket.filled(self, order: PlainOrder) -> Int {
  price = @price() else return 0
  if @gain(order, price) < 0 { return 0 }
  if @gain(order, price) > 0 { return order.tons }

  tied = @side(order.trader.is_farmer).filter(it => @gain(it, price) == 0)
  left = @volume(price) - @tons_gaining(order.trader.is_farmer, price, 1)
  whole = tied.sum(it => it.tons)
  odd_tons = left - tied.sum(it => left * it.tons / whole)
  lucky = tied.sorted_by(it => -(left * it.tons % whole))
  left * order.tons / whole + (if lucky[..odd_tons].has(order) { 1 } else { 0 })
}

fn PlainMarket.amount(self, order: PlainOrder) -> Dollars {
  price = @price() else return 0
  Dollars.units((price - @hauling_for(order)) * @filled(order))
}

// ## Playing a day on both

data DrawnOrder { trader: Trader, siding: Siding, tons: FewTons, limit: FewCents }

type Decision = Reason where it is not :depot_paused
type LowHauling = Int where 0 <= it <= 2

// `pick` chooses one of the orders that are in, or one of the notices. `take_orders` is a manager's
// decision about a trader, which the manager then undoes.
type Afterthought =
  | resize(pick: u8, tons: FewTons)
  | withdraw(pick: u8)
  | haul(Siding, LowHauling)
  | take_orders(Trader, Decision)
  | dismiss(pick: u8)

data Day { orders: List<DrawnOrder>, afterthoughts: List<Afterthought> }
  where orders.size <= 20 and afterthoughts.size <= 5

// `traders` is by Trader.
data Both {
  co_op: CoOp,
  traders: List<TestClient>,
  market: Int = 1,
  plain: PlainMarket = PlainMarket {},
}

fn Both.new() -> Both {
  co_op = CoOp()
  traders: List<TestClient> = [co_op.ann, co_op.bo, co_op.max, invited("mia", :mill).0]
  var both = Both { co_op, traders }
  both.set_hauling(:biggar, 0)
  both.set_hauling(:rosetown, 1)
  both
}

fn Both.depot_id(self, siding: Siding) -> Text {
  if siding is :biggar { @co_op.biggar } else { @co_op.rosetown }
}

fn Both.set_hauling(edit self, siding: Siding, cents: LowHauling) {
  change_depot(@co_op.manager, @depot_id(siding), depot => depot.hauling = Dollars.units(cents))
  @plain.hauling[Int(siding)] = cents
}

fn Both.as_shown(self, order: PlainOrder) -> OwnOrder {
  depot_id = if order.trader.is_farmer { some(@depot_id(order.siding)) } else { none }
  terms = Terms { depot_id, tons: order.tons, limit: Dollars.units(order.limit) }
  OwnOrder { id: order.id, market: @market, terms }
}

fn Both.place(edit self, drawn: DrawnOrder) {
  DrawnOrder { trader, siding, tons, limit } = drawn
  var order = PlainOrder { id: "", trader, siding, tons, limit }
  wait(1s)
  order.id = @traders[Int(trader)].send(Server.orders.place(@market, @as_shown(order).terms))
  @plain.orders.push(order)
}

fn Both.take_orders(edit self, trader: Trader, reason: Reason) {
  if reason is :disabled {
    disable_and_enable(@co_op.manager, trader.name)
    @traders[Int(trader)] = signed_in(trader.name)
  } else {
    own_role = if trader.is_farmer { Role.farmer } else { Role.mill }
    for role in [Role.manager, own_role] { give_role(@co_op.manager, trader.name, role) }
  }

  @plain.take_orders(trader, @market, reason)
}

fn Both.dismiss(edit self, index: Int) {
  trader = @plain.notices.remove(index).trader
  newer = @plain.notices[..index].count(it => it.trader == trader)
  client = @traders[Int(trader)]
  client.send(Server.notices.dismiss(client.send(Server.notices.mine())[newer].id))
}

fn Both.apply(edit self, afterthought: Afterthought) {
  wait(1s)
  count = @plain.orders.size
  match afterthought {
    :haul(siding, cents) => @set_hauling(siding, cents)
    :take_orders(trader, reason) => @take_orders(trader, reason)
    :dismiss(pick) if not @plain.notices.is_empty() => @dismiss(Int(pick) % @plain.notices.size)
    :withdraw(pick) if count > 0 => {
      order = @plain.orders.remove(Int(pick) % count)
      @traders[Int(order.trader)].send(Server.orders.withdraw(Seen.of(@as_shown(order))))
    }
    :resize(pick, tons) if count > 0 => {
      order = copy @plain.orders[Int(pick) % count]
      _ = @traders[Int(order.trader)].send(resize(@as_shown(order), tons))
      if tons == order.tons { return }
      @plain.orders.retain(it => it != order)
      @plain.orders.push(PlainOrder { ..order, tons })
    }
    else => {}
  }
}

fn Both.play_day(edit self, day: Day) {
  for order in day.orders { @place(order) }
  for afterthought in day.afterthoughts { @apply(afterthought) }
  @co_op.close_day()

  @check_price()
  @check_outcomes()
  @check_settlement()
  @check_notices()
  @market += 1
  @plain.orders.clear()
}

fn Both.check_price(self) {
  shown = @co_op.manager.send(Server.prices.closed_market(@market)).day
  expect shown.price == @plain.price().map(cents => Dollars.units(cents))
  expect shown.tons == (@plain.price().map(cents => @plain.volume(cents)) else 0)
}

fn Both.check_outcomes(self) {
  for trader in Trader.all {
    shown = @traders[Int(trader)].send(Server.trades.in_market(@market))
    own = @plain.orders.filter(it => it.trader == trader)
    expect shown.map(it => (it.id, it.filled, it.amount))
      == own.map(it => (it.id, @plain.filled(it), @plain.amount(it)))
  }
}

fn Both.check_settlement(self) {
  lines = @co_op.manager.send(Server.settlement.lines(@market))
  traded = @plain.orders.filter(it => @plain.filled(it) > 0)
  expect lines.map(it => (it.trader, it.tons, it.amount)).sorted()
    == traded.map(it => (Text(it.trader.name), @plain.filled(it), @plain.amount(it))).sorted()
  expect lines.map(it => it.id) == List.filled_by(lines.size, i => "{i + 1}")

  (sales, purchases) = (lines.filter(it => it.side is :offer), lines.filter(it => it.side is :bid))
  expect purchases.sum(it => it.amount) == sales.sum(it => it.amount) + lines.sum(it => it.hauling)
}

fn Both.check_notices(self) {
  for trader in Trader.all {
    shown = @traders[Int(trader)].send(Server.notices.mine())
    own = @plain.notices.filter(it => it.trader == trader)
    expect shown.map(it => (it.market, it.reason, it.orders))
      == own.map(it => (it.market, it.reason, it.orders.map(as_withdrawn)))
  }
}

fn as_withdrawn(order: PlainOrder) -> notices.WithdrawnOrder {
  (tons, limit) = (order.tons, Dollars.units(order.limit))
  if not order.trader.is_farmer {
    return notices.WithdrawnOrder { side: :bid, depot: none, tons, limit }
  }

  depot: Text = if order.siding is :biggar { "Biggar" } else { "Rosetown" }
  notices.WithdrawnOrder { side: :offer, depot, tons, limit }
}

test "two drawn days end as they do in a plain market" (first: Day, second: Day) with scenarios {
  set_time_limit(5m)
  play(() => {
    var both = Both()
    both.play_day(first)
    both.play_day(second)
  })
}
