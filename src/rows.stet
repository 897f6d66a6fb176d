// The rows that the server saves. A form shows the message that follows each `where`.
import unicode
import server/private_rows { Private }
import server/store
import ../share/amounts { Hauling, Limit, Side, Tons }

pub type UserName = Text
  where not it.is_blank() and it.char_count() <= 100, "Enter a name of up to 100 characters."

pub type DepotName = Text
  where not it.is_blank() and it.char_count() <= 40, "Enter a name of up to 40 characters."

pub data Depot { name: DepotName, hauling: Hauling, is_taking_offers: Bool = true }

pub data DepotIndexes { name: store.Index<Text> }

pub DepotIndexes is store.Indexes<Text, Depot> {
  fn add_keys(edit self, _id: Text, depot: Depot) { @name.add_unique(unicode.name_key(depot.name)) }
}

// A market's number, and an order's id.
pub type OrderKey = (Int, Text)

// An offer's limit is what the farmer keeps at the depot. `entered_at` is when it last changed.
pub data Order { side: Side, depot_id: Text?, tons: Tons, limit: Limit, entered_at: Moment }
  where (side is :offer) == (depot_id is not none)

// `side` is by market, so that a manager can be told how many orders are in without opening any.
pub data OrderIndexes { trader: store.Index<(Text, Int)>, side: store.Index<(Int, Text)> }

pub OrderIndexes is store.Indexes<OrderKey, Private<Order>> {
  fn add_keys(edit self, key: OrderKey, sealed: Private<Order>) {
    @trader.add((sealed.owner, key.0))
    side = sealed.read_for_index(@side).side
    @side.add((key.0, side.name))
  }
}
