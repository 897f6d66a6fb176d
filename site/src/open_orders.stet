// A trader's orders in the open market.
import calls { Seen }
import icons { Icon }
import locale
import time
import extra/data_table { actions_column, column }
import widgets/dialog
import ../../share/amounts { Fee, Side }
import ../../share/charges { Charges }
import ../../share/market_day { is_expired }
import ../../src/depots { ListedDepot }
import ../../src/orders { OpenOrders, OwnOrder }
import ./order_dialog { ChangeOrderDialog }
import ./words { dollars, tons_text, traded }

pub view OpenOrderList(
  side: Side,
  open: OpenOrders,
  today: time.Date,
  all_depots: List<ListedDepot>,
  fee: Fee,
) {
  var edited: OwnOrder? = none
  var withdrawing: Seen<OwnOrder>? = none

  <section>
    <header>
      <h2>"Your {side.name}s in market {open.market}"</h2>
      <span class="badge"><Icon name={icons.lock}/>"Only you can see these"</span>
    </header>
    if open.orders.is_empty() {
      <p class="empty">"You have no {side.name}s in this market yet."</p>
    } else {
      <OrderTable
        side={side}
        rows={open.orders}
        today={today}
        all_depots={all_depots}
        fee={fee}
        on.choose={@edited = value}
        on.withdraw={@withdrawing = value}
      />
    }
    if open.orders.any(order => is_expired(order.terms.last_day, today)) {
      <p class="muted">
        "An expired {side.name} won't trade, and lapses at the close. To revive it, move or clear its last day."
      </p>
    }
  </section>

  // The dialog outlasts its order, so that someone who is typing at the close is told of it. It
  // doesn't follow the order into the next market.
  if @edited is some(order) {
    latest =
      open.orders.first_where(it => it.id == order.id and it.market == order.market) else order
    <ChangeOrderDialog
      side={side}
      order={latest}
      all_depots={all_depots}
      fee={fee}
      on.close={@edited = none}
    />
  }

  // So does this one. `dialog.confirm` would go with the order's row, and a trader whose answer
  // came too late wouldn't learn that the rest still stands.
  if @withdrawing is some(seen) {
    <WithdrawDialog seen={seen} on.close={@withdrawing = none}/>
  }
}

fn columns_for(side: Side) -> List<data_table.Column> {
  tons = column("terms.tons", "Tons left", sortable: false)
  so_far = column("traded", "{traded(side)} so far", sortable: false)
  limit = column("terms.limit", "Your limit", sortable: false)
  last_day = column("terms.last_day", "Last day", sortable: false)
  actions = actions_column("Actions", width: 200)
  if side is :bid {
    return [
      column("depot", "Delivery", has_data: false),
      tons,
      limit,
      worked_out("most", "Most you'd pay"),
      last_day,
      so_far,
      actions,
    ]
  }

  (hauling, terminal) =
    (worked_out("hauling", "Hauling"), worked_out("terminal", "At the terminal"))
  [
    column("depot", "Depot", has_data: false),
    tons,
    limit,
    hauling,
    worked_out("fee", "Fee"),
    terminal,
    last_day,
    so_far,
    actions,
  ]
}

fn worked_out(name: Str, label: Str) -> data_table.Column {
  column(name, label, numeric: true, has_data: false)
}

view OrderTable(
  side: Side,
  rows: List<OwnOrder>,
  today: time.Date,
  all_depots: List<ListedDepot>,
  fee: Fee,
  on.choose: OwnOrder,
  on.withdraw: Seen<OwnOrder>,
) {
  live columns = columns_for(side)

  // A carried order is a new row, so that the close isn't taken for a change to it.
  live table =
    data_table.table(rows, order => "{order.market}-{order.id}", @columns, is_paged: false)

  <data_table.Table
    table={@table}
    label="Your open {side.name}s"
    id="open-orders"
    class="long-headings many-columns"
  >
    view cell(order, field) {
      orders.Terms { depot_id, tons, limit, last_day } = order.terms
      depot = all_depots.first_where(it => it.id == depot_id)?.details
      match (field, depot) {
        ("terms.tons", _) => "{tons_text(tons)}"
        ("traded", _) => "{tons_text(order.traded)}"
        ("terms.limit", _) => "{dollars(limit)}"
        ("terms.last_day", _) => <LastDay last_day={last_day} today={today}/>
        ("most", _) => "{dollars(limit * tons)}"
        ("depot", some(at)) => <span class="whole">{at.name}</span>
        ("depot", none) => "Rail terminal"
        ("hauling", some(at)) => "{dollars(at.hauling)}"
        ("fee", _) => "{dollars(fee)}"
        ("terminal", some(at)) => "{dollars(Charges(side, at.hauling, fee).at_terminal(limit))}"
        ("actions", _) => <OrderButtons
          order={order}
          on.change={on.choose(order)}
          on.withdraw={on.withdraw(value)}
        />
        else => ""
      }
    }
  </data_table.Table>
}

view LastDay(last_day: time.Date?, today: time.Date) {
  <div class="last-day">
    <span>"{last_day.map(day => locale.date(day)) else "None"}"</span>
    if is_expired(last_day, today) { <span class="badge warning">"Expired"</span> }
  </div>
}

view OrderButtons(order: OwnOrder, on.change, on.withdraw: Seen<OwnOrder>) {
  live decision = calls.deciding_on(order)

  <div class="row row-buttons">
    <button class="small" aria-label="Change {summary(order)}" on.click={on.change()}>
      "Change"
    </button>
    <button
      class="small ghost"
      aria-label="Withdraw {summary(order)}"
      on.click={on.withdraw(@decision.seen)}
    >
      "Withdraw"
    </button>
  </div>
}

fn summary(order: OwnOrder) -> Text {
  "{tons_text(order.terms.tons)} at {dollars(order.terms.limit)}"
}

view WithdrawDialog(seen: Seen<OwnOrder>, on.close) {
  <dialog.AlertDialog aria-labelledby="withdraw-question" on.close={on.close()}>
    <h2 id="withdraw-question">"Withdraw {summary(seen.value)}?"</h2>
    <footer>
      <button on.click={on.close()}>"Keep it"</button>
      <button
        class="danger"
        on.click={
          await Server.orders.withdraw(seen) catch refusal {
            on.close()
            fail refusal
          }
          on.close()
        }
      >
        "Withdraw it"
      </button>
    </footer>
  </dialog.AlertDialog>
}
