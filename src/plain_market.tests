// Plays drawn days on the real server, and on a slow, plain market that's written from NOTES.md.
// The plain one calls nothing in src/auction/, so that a slip there can't change both.
import calls { Edit, Seen }
import server/scenarios { TestClient, wait }
import ../share/amounts { Dollars }
import ./account { signed_in }
import ./auction/book { FewCents, FewTons }
import ./closing
import ./co_op { CoOp, march, open_orders }
import ./depots { change_depot }
import ./fees { set_fee }
import ./main { play }
import ./notices
import ./orders { OwnOrder, Terms }
import ./people { Decision, decide_about, invited }
import ./roles { Role }
import ./rows { Reason }
import ./prices
import ./settlement
import ./trades

// ## The plain market

table Trader | is_farmer: Bool {
  ann        | true
  bo         | true
  max        | false
  mia        | false
}

type Siding = biggar | rosetown

// Prices are in cents, and days are those of March. A bid's `siding` means nothing.
data PlainOrder {
  id: Text,
  trader: Trader,
  siding: Siding,
  tons: FewTons,
  limit: FewCents,
  last_day: Int?,
  traded: Int = 0,
}

data PlainNotice { trader: Trader, market: Int, reason: Reason, orders: List<PlainOrder> }

// `orders` begins with the one that has stood unchanged the longest, and `notices` with the newest.
// `hauling` and `paused` are by Siding.
data PlainMarket {
  orders: List<PlainOrder> = [],
  notices: List<PlainNotice> = [],
  hauling: [Int; 2] = [0, 0],
  paused: [Bool; 2] = [false, false],
  fee: Int = 0,
  today: Int = 1,
}

fn PlainMarket.has_expired(self, order: PlainOrder) -> Bool {
  order.last_day is some(day) and day < @today
}

fn PlainMarket.is_paused(self, order: PlainOrder) -> Bool {
  order.trader.is_farmer and @paused[Int(order.siding)]
}

fn PlainMarket.take_orders(edit self, trader: Trader, market: Int, reason: Reason) {
  orders = @orders.filter(it => it.trader == trader)
  if not orders.is_empty() {
    @notices.insert(0, PlainNotice { trader, market, reason, orders })
  }

  @orders.retain(it => it.trader != trader)
}

fn PlainMarket.hauling_for(self, order: PlainOrder) -> Int {
  if order.trader.is_farmer { @hauling[Int(order.siding)] } else { 0 }
}

fn PlainMarket.fee_for(self, order: PlainOrder) -> Int {
  if order.trader.is_farmer { @fee } else { 0 }
}

// How many cents a ton better than their limit a trader would do at this price.
fn PlainMarket.gain(self, order: PlainOrder, price: Int) -> Int {
  if order.trader.is_farmer {
    price - @hauling_for(order) - @fee - order.limit
  } else {
    order.limit - price
  }
}

fn PlainMarket.side(self, is_farmers: Bool) -> List<PlainOrder> {
  @orders.filter(it => it.trader.is_farmer == is_farmers and not @has_expired(it))
}

fn PlainMarket.tons_gaining(self, is_farmers: Bool, price: Int, at_least: Int) -> Int {
  @side(is_farmers).filter(it => @gain(it, price) >= at_least).sum(it => it.tons)
}

fn PlainMarket.volume(self, price: Int) -> Int {
  min(@tons_gaining(true, price, 0), @tons_gaining(false, price, 0))
}

fn PlainMarket.price(self) -> Int? {
  every_price = List.filled_by(20, cents => cents)
  most = try every_price.map(price => @volume(price)).max()
  if most == 0 { return none }
  fair = every_price.filter(price => {
    @volume(price) == most and [true, false].all(side => @tons_gaining(side, price, 1) <= most)
  })

  (fair[0] + fair[fair.size - 1]).ceil_div(2)
}

fn PlainMarket.filled(self, order: PlainOrder) -> Int {
  price = @price() else return 0
  if @has_expired(order) or @gain(order, price) < 0 { return 0 }
  if @gain(order, price) > 0 { return order.tons }

  tied = @side(order.trader.is_farmer).filter(it => @gain(it, price) == 0)
  left = @volume(price) - @tons_gaining(order.trader.is_farmer, price, 1)
  whole = tied.sum(it => it.tons)
  odd_tons = left - tied.sum(it => left * it.tons / whole)
  lucky = tied.sorted_by(it => -(left * it.tons % whole))
  left * order.tons / whole + (if lucky[..odd_tons].has(order) { 1 } else { 0 })
}

fn PlainMarket.amount(self, order: PlainOrder) -> Dollars {
  price = @price() else return 0
  Dollars.units((price - @hauling_for(order) - @fee_for(order)) * @filled(order))
}

// The tons that would be carried, if their depot isn't paused.
fn PlainMarket.rest(self, order: PlainOrder) -> PlainOrder? {
  if (try order.last_day) <= @today { return none }
  filled = @filled(order)
  PlainOrder { ..order, tons: try FewTons.of(order.tons - filled), traded: order.traded + filled }
}

fn PlainMarket.is_carried(self, order: PlainOrder) -> Bool {
  @rest(order) is not none and not @is_paused(order)
}

fn PlainMarket.open_next(edit self, closed: Int) {
  rests = @orders.filter_map(it => @rest(it))
  for trader in Trader.all {
    orders = rests.filter(it => it.trader == trader and @is_paused(it))
    if not orders.is_empty() {
      @notices.insert(0, PlainNotice { trader, market: closed, reason: :depot_paused, orders })
    }
  }

  @orders = rests.filter(it => not @is_paused(it))
  @today += 1
}

// ## Playing a day on both

type DaysAhead = Int where 0 <= it <= 3

data DrawnOrder {
  trader: Trader,
  siding: Siding,
  tons: FewTons,
  limit: FewCents,
  stands: DaysAhead?,
}

type WithdrawalReason = Reason where it is not :depot_paused
type LowHauling = Int where 0 <= it <= 2
type LowFee = Int where 0 <= it <= 2

// `pick` chooses one of the orders that are in, or one of the notices. `take_orders` is a manager's
// decision about a trader, which the manager then undoes.
type Afterthought =
  | resize(pick: u8, tons: FewTons)
  | redate(pick: u8, stands: DaysAhead?)
  | withdraw(pick: u8)
  | pause(Siding, Bool)
  | miss_a_close
  | haul(Siding, LowHauling)
  | take_orders(Trader, WithdrawalReason)
  | dismiss(pick: u8)

// A `new_fee` is set just before the close.
data Day { orders: List<DrawnOrder>, afterthoughts: List<Afterthought>, new_fee: LowFee? }
  where orders.size <= 20 and afterthoughts.size <= 5

// `traders` is by Trader.
data Both {
  co_op: CoOp,
  traders: List<TestClient>,
  market: Int = 1,
  plain: PlainMarket = PlainMarket {},
}

fn Both.new() -> Both {
  co_op = CoOp()
  traders: List<TestClient> = [co_op.ann, co_op.bo, co_op.max, invited("mia", :mill).0]
  var both = Both { co_op, traders }
  both.set_hauling(:biggar, 0)
  both.set_hauling(:rosetown, 1)
  both
}

fn Both.depot_id(self, siding: Siding) -> Text {
  if siding is :biggar { @co_op.biggar } else { @co_op.rosetown }
}

fn Both.set_hauling(edit self, siding: Siding, cents: LowHauling) {
  change_depot(@co_op.manager, @depot_id(siding), depot => depot.hauling = Dollars.units(cents))
  @plain.hauling[Int(siding)] = cents
}

fn Both.as_shown(self, order: PlainOrder) -> OwnOrder {
  depot_id = if order.trader.is_farmer { some(@depot_id(order.siding)) } else { none }
  (limit, last_day) = (Dollars.units(order.limit), order.last_day.map(march))
  terms = Terms { depot_id, tons: order.tons, limit, last_day }
  OwnOrder { id: order.id, market: @market, terms, traded: order.traded }
}

fn Both.place(edit self, drawn: DrawnOrder) {
  DrawnOrder { trader, siding, tons, limit, stands } = drawn
  last_day = stands.map(days => @plain.today + days)
  order = PlainOrder { id: "", trader, siding, tons, limit, last_day }
  wait(1s)
  reply = @traders[Int(trader)].post_call(Server.orders.place(@market, @as_shown(order).terms))
  is_refused = @plain.is_paused(order) or @plain.orders.count(it => it.trader == trader) == 20
  expect reply.status() == if is_refused { 400 } else { 200 }
  if not is_refused {
    @plain.orders.push(PlainOrder { ..order, id: reply.text_at("") })
  }
}

fn Both.change(edit self, order: PlainOrder, changed: PlainOrder) {
  edited = Edit.of(@as_shown(order).terms, @as_shown(changed).terms)
  reply = @traders[Int(order.trader)].post_call(Server.orders.change(@market, order.id, edited))
  is_refused = changed != order and (@plain.is_paused(changed) or @plain.has_expired(changed))
  expect reply.status() == if is_refused { 400 } else { 200 }
  if is_refused or changed == order { return }
  @plain.orders.retain(it => it != order)
  @plain.orders.push(changed)
}

fn Both.take_orders(edit self, trader: Trader, reason: Reason) {
  if reason is :disabled {
    for decision in [Decision.disable, Decision.enable] {
      decide_about(trader.name, @co_op.manager, decision)
    }

    @traders[Int(trader)] = signed_in(trader.name)
  } else {
    own_role = if trader.is_farmer { Role.farmer } else { Role.mill }
    for role in [Role.manager, own_role] { decide_about(trader.name, @co_op.manager, :make(role)) }
  }

  @plain.take_orders(trader, @market, reason)
}

fn Both.dismiss(edit self, index: Int) {
  trader = @plain.notices.remove(index).trader
  newer = @plain.notices[..index].count(it => it.trader == trader)
  client = @traders[Int(trader)]
  client.send(Server.notices.dismiss(client.send(Server.notices.mine())[newer].id))
}

fn Both.apply(edit self, afterthought: Afterthought) {
  wait(1s)
  count = @plain.orders.size
  match afterthought {
    :haul(siding, cents) => @set_hauling(siding, cents)
    :take_orders(trader, reason) => @take_orders(trader, reason)
    :dismiss(pick) if not @plain.notices.is_empty() => @dismiss(Int(pick) % @plain.notices.size)
    :withdraw(pick) if count > 0 => {
      order = @plain.orders.remove(Int(pick) % count)
      @traders[Int(order.trader)].send(Server.orders.withdraw(Seen.of(@as_shown(order))))
    }
    :resize(pick, tons) if count > 0 => {
      order = copy @plain.orders[Int(pick) % count]
      @change(order, PlainOrder { ..order, tons })
    }
    :redate(pick, stands) if count > 0 => {
      order = copy @plain.orders[Int(pick) % count]
      @change(order, PlainOrder { ..order, last_day: stands.map(days => @plain.today + days) })
    }
    :pause(siding, is_paused) => {
      change_depot(@co_op.manager, @depot_id(siding), it => it.is_taking_offers = not is_paused)
      @plain.paused[Int(siding)] = is_paused
    }
    :miss_a_close => {
      wait(24h)
      @plain.today += 1
    }
    else => {}
  }
}

fn Both.play_day(edit self, day: Day) {
  for order in day.orders { @place(order) }
  for afterthought in day.afterthoughts { @apply(afterthought) }
  if day.new_fee is some(cents) {
    set_fee(@co_op.manager, Dollars.units(cents))
    @plain.fee = cents
  }

  @check_open_orders()
  @co_op.close_day()

  @check_price()
  @check_outcomes()
  @check_settlement()
  @plain.open_next(@market)
  @market += 1
  @check_notices()
  @check_open_orders()
}

fn Both.check_open_orders(self) {
  desk = @co_op.manager.send(Server.closing.desk())
  expect (desk.offers, desk.bids) == (@plain.side(true).size, @plain.side(false).size)
  for trader in Trader.all {
    client = @traders[Int(trader)]
    shown = open_orders(client)
    expect shown == @plain.orders.filter(it => it.trader == trader).map(it => @as_shown(it))

    // What an order is said to have traded is what its trades come to.
    made = client.send(Server.trades.in_year(none)).trades
    for order in shown {
      expect order.traded == made.filter(it => it.id == order.id).sum(it => it.filled)
    }
  }
}

fn Both.check_price(self) {
  shown = @co_op.manager.send(Server.prices.closed_market(@market)).day
  expect shown.price == @plain.price().map(cents => Dollars.units(cents))
  expect shown.tons == (@plain.price().map(cents => @plain.volume(cents)) else 0)
}

fn Both.check_outcomes(self) {
  for trader in Trader.all {
    shown = @traders[Int(trader)].send(Server.trades.in_market(@market))
    own = @plain.orders.filter(it => it.trader == trader)
    expect shown.map(it => (it.id, it.filled, it.amount))
      == own.map(it => (it.id, @plain.filled(it), @plain.amount(it)))
    expect shown.map(it => it.fee.units) == own.map(it => @plain.fee_for(it))
    expect shown.map(it => (it.fate is :carried, it.fate is :expired))
      == own.map(it => (@plain.is_carried(it), @plain.has_expired(it)))
  }
}

fn Both.check_settlement(self) {
  lines = @co_op.manager.send(Server.settlement.lines(@market))
  traded = @plain.orders.filter(it => @plain.filled(it) > 0)
  expect lines.map(it => (it.trader, it.tons, it.amount)).sorted()
    == traded.map(it => (Text(it.trader.name), @plain.filled(it), @plain.amount(it))).sorted()
  expect lines.all(it => it.fee.units == if it.side is :offer { @plain.fee * it.tons } else { 0 })
  expect lines.map(it => it.id) == List.filled_by(lines.size, i => "{i + 1}")

  (sales, purchases) = (lines.filter(it => it.side is :offer), lines.filter(it => it.side is :bid))
  expect purchases.sum(it => it.amount)
    == sales.sum(it => it.amount) + lines.sum(it => it.hauling + it.fee)
}

fn Both.check_notices(self) {
  for trader in Trader.all {
    shown = @traders[Int(trader)].send(Server.notices.mine())
    own = @plain.notices.filter(it => it.trader == trader)
    expect shown.map(it => (it.market, it.reason, it.orders))
      == own.map(it => (it.market, it.reason, it.orders.map(as_withdrawn)))
  }
}

fn as_withdrawn(order: PlainOrder) -> notices.WithdrawnOrder {
  (tons, limit, last_day) = (order.tons, Dollars.units(order.limit), order.last_day.map(march))
  if not order.trader.is_farmer {
    return notices.WithdrawnOrder { side: :bid, depot: none, tons, limit, last_day }
  }

  depot: Text = if order.siding is :biggar { "Biggar" } else { "Rosetown" }
  notices.WithdrawnOrder { side: :offer, depot, tons, limit, last_day }
}

test "three drawn days end as they do in a plain market" (first: Day, second: Day, third: Day)
    with scenarios {
  set_time_limit(5m)
  play(() => {
    var both = Both()
    for day in [first, second, third] { both.play_day(day) }
  })
}
