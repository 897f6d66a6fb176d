// The rows that the server saves. A form shows the message that follows each `where`.
import time
import unicode
import server/private_rows { Private }
import server/store
import ../share/amounts { Dollars, Fee, Hauling, Limit, Side, Tons }
import ../share/charges { Charges }
import ../share/fate { Fate }

pub type UserName = Text
  where not it.is_blank() and it.char_count() <= 100, "Enter a name of up to 100 characters."

// An invitation that hasn't been accepted. `sender_id` is the manager who sent it last.
pub data Invitation { sender_id: Text }

pub type DepotName = Text
  where not it.is_blank() and it.char_count() <= 40, "Enter a name of up to 40 characters."

pub data Depot { name: DepotName, hauling: Hauling, is_taking_offers: Bool = true }

// Each run of spaces, tabs or line breaks becomes one space, and those at the ends go.
pub fn tidy_name(name: Str) -> Text {
  unicode.split_where(name, c => c.is_space()).filter(word => not word.is_empty()).join(" ")
}

// Two depots' names count as the same if they have the same key.
pub fn look_key(name: Str) -> Text { unicode.name_key(tidy_name(name)) }

// `look` isn't unique, since older data may have two names that differ only in their spacing.
pub data DepotIndexes { name: store.Index<Text>, look: store.Index<Text> }

pub DepotIndexes is store.Indexes<Text, Depot> {
  fn add_keys(edit self, _id: Text, depot: Depot) {
    @name.add_unique(unicode.name_key(depot.name))
    @look.add(look_key(depot.name))
  }
}

// A market's number, and an order's id. A carried order has a row in each of its markets, all with
// the same id, so only its trader may be sent that.
pub type OrderKey = (Int, Text)

// An offer's limit is what the farmer keeps at the depot. `entered_at` is when its trader last
// changed it. `tons` are those that are left for this market, after the `traded_before` of earlier
// ones. If it was placed to enter another order's lapsed tons again, `stands_for` is that one's id.
pub data Order {
  side: Side,
  depot_id: Text?,
  tons: Tons,
  limit: Limit,
  entered_at: Moment,
  last_day: time.Date? = none,
  traded_before: Int = 0,
  stands_for: Text? = none,
} where (side is :offer) == (depot_id is not none)

pub type OrderRow = (OrderKey, Private<Order>)

// `side` is by market, and `last_day` by market and side, so that a manager can be told how many
// orders are in without opening any.
pub data OrderIndexes {
  trader: store.Index<(Text, Int)>,
  side: store.Index<(Int, Text)>,
  last_day: store.Index<(Int, Text, time.Date)>,
}

pub OrderIndexes is store.Indexes<OrderKey, Private<Order>> {
  fn add_keys(edit self, key: OrderKey, sealed: Private<Order>) {
    @trader.add((sealed.owner, key.0))
    side = sealed.read_for_index(@side).side
    @side.add((key.0, side.name))
    last_day = sealed.read_for_index(@last_day).last_day
    if last_day is some(day) { @last_day.add((key.0, side.name, day)) }
  }
}

// What hauling cost from each depot when a market closed.
pub data HaulingCosts { by_depot: Map<Text, Hauling> }

// A bid has no depot, and no hauling.
pub fn HaulingCosts.cost_from(self, depot_id: Text?) -> Hauling {
  id = depot_id else return 0
  @by_depot.get(id) else panic("a close records every depot, and none is ever deleted")
}

// How a market ended. Its one price is kept here, and not in each trade.
pub data Closing {
  date: time.Date,
  closed_at: Moment,
  price: Dollars?,
  tons: Int,
  hauling: HaulingCosts,
  paused_depots: List<Text> = [],
  fee: Fee = 0,
} where (price is not none) == (tons > 0)

pub fn Closing.charges_on(self, side: Side, depot_id: Text?) -> Charges {
  Charges(side, @hauling.cost_from(depot_id), @fee)
}

pub fn Closing.fate_of(self, order: Order, filled: Int) -> Fate {
  if filled >= order.tons { return :filled }
  last_day = order.last_day else return :lapsed
  if last_day < @date { return :expired }
  if last_day == @date { return :lapsed }
  if order.depot_id is some(id) and @paused_depots.has(id) { :depot_paused } else { :carried }
}

// The part of an order that was filled, under that order's key. It leaves out the limit, so a
// manager can be shown it.
pub data Trade { side: Side, depot_id: Text?, tons: Tons }

pub type TradeRow = (OrderKey, Private<Trade>)

pub data TradeIndexes { trader: store.Index<Text> }

pub TradeIndexes is store.Indexes<OrderKey, Private<Trade>> {
  fn add_keys(edit self, _key: OrderKey, sealed: Private<Trade>) { @trader.add(sealed.owner) }
}

// What a manager did that withdrew a trader's orders, or kept them from being carried.
pub type Reason = disabled | role_changed | depot_paused

// Tells a trader which of their orders one decision withdrew. The orders are by id, and still
// sealed, so that the manager's change never has to open them. After a pause, they're the tons
// that `market`'s close would have carried.
pub data Notice { market: Int, date: time.Date, reason: Reason, orders: Map<Text, Private<Order>> }

pub data NoticeIndexes { trader: store.Index<Text> }

pub NoticeIndexes is store.Indexes<Text, Private<Notice>> {
  fn add_keys(edit self, _id: Text, sealed: Private<Notice>) { @trader.add(sealed.owner) }
}

// Opens anyone's row. A claim in main.stet lists the few functions that may come here.
pub fn unsealed<T>(sealed: Private<T>) -> read T {
  from sealed

  sealed.read(private_rows.read_as(sealed.owner)) else never
}
