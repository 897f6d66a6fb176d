// The forms that place an order and change one.
import editing { Draft }
import locale
import time
import widgets/dialog
import widgets/toasts
import ../../share/amounts { Dollars, Fee, Side }
import ../../share/charges { Charges }
import ../../src/depots { ListedDepot }
import ../../src/orders { OwnOrder, Terms }
import ../../src/prices
import ./layout { AmountField }
import ./leftovers { Leftover }
import ./words { dollars, tons_text }

// A new order that's being written. It keeps the market and the side that it began with, so that
// it's refused if that market closes or the trader's role changes meanwhile.
pub data Ticket { market: Int, side: Side, start: Start }

// A form starts blank, apart from a farmer's usual depot, or else from lapsed tons, which its order
// then stands for.
pub type Start = blank(depot_id: Text?) | again(Leftover)

fn Ticket.stands_for(self) -> Text? {
  if @start is :again(leftover) { leftover.order_id } else { none }
}

pub view NewOrderDialog(ticket: Ticket, all_depots: List<ListedDepot>, fee: Fee, on.close) {
  var draft = Draft<Terms>.blank().preset((edit new) => {
    match ticket.start {
      :blank(depot_id) => new.depot_id.set(depot_id)
      :again(leftover) => new.set(leftover.terms)
    }
  })

  <dialog.Dialog aria-label="New {ticket.side.name}" on.close={on.close()}>
    <form
      edits={edit @draft}
      key={ticket.market}
      data-never-store=""
      on.submit={
        _ = await Server.orders.place(ticket.market, form, stands_for: ticket.stands_for())
        toasts.show("Your {ticket.side.name} is in, and sealed.", kind: :success)
        on.close()
      }
    >
      <h2>"New {ticket.side.name} in market {ticket.market}"</h2>
      <OrderFields side={ticket.side} terms={edit @draft} all_depots={all_depots} fee={fee}/>
      <footer>
        <button type="button" on.click={on.close()}>"Cancel"</button>
        <button class="primary">"Place {ticket.side.name}"</button>
      </footer>
    </form>
  </dialog.Dialog>
}

pub view ChangeOrderDialog(
  side: Side,
  order: OwnOrder,
  all_depots: List<ListedDepot>,
  fee: Fee,
  on.close,
) {
  var draft = Draft.of(order.terms)

  <dialog.Dialog aria-label="Change your {side.name}" on.close={on.close()}>
    <form
      edits={edit @draft}
      key={order.id}
      data-never-store=""
      on.submit={
        await Server.orders.change(order.market, order.id, form)
        on.close()
      }
    >
      <h2>"Change your {side.name}"</h2>
      if order.traded > 0 {
        <p class="muted">
          "The quantity is what's left to trade, on top of the {tons_text(order.traded)} that this {side.name} has traded."
        </p>
      }
      <OrderFields side={side} terms={edit @draft} all_depots={all_depots} fee={fee}/>
      <footer>
        <button type="button" on.click={on.close()}>"Cancel"</button>
        <button class="primary">"Save"</button>
      </footer>
    </form>
  </dialog.Dialog>
}

view OrderFields(side: Side, edit terms: Draft<Terms>, all_depots: List<ListedDepot>, fee: Fee) {
  live latest = Server.prices.latest()
  live depot = all_depots.first_where(it => it.id == @terms.depot_id.text())

  if side is :offer {
    <label>
      "From depot"
      <select value={edit @terms.depot_id} required>
        <option value="">"Choose a depot"</option>
        for choice in all_depots if choice.details.is_taking_offers or choice.id == @depot?.id {
          <option value={choice.id}>{choice.details.name}</option>
        }
      </select>
    </label>
  }
  <AmountField label="Quantity in tons" unit="t" value={edit @terms.tons}/>
  <AmountField
    label={limit_label(side)}
    unit="$ a ton"
    hint={if side is :offer { some(fee_hint(fee)) } else { none }}
    value={edit @terms.limit}
  />
  <LastDayField last_day={edit @terms.last_day}/>
  if @terms.limit.value() is some(limit) {
    <Preview
      side={side}
      limit={limit}
      tons={@terms.tons.value()}
      charges={Charges(side, @depot?.details.hauling else 0, fee)}
      has_depot={@depot is not none}
      last_price={(@latest else none)?.price}
    />
  }
}

// Some phones' date pickers can't be emptied, so this has a button for that.
view LastDayField(edit last_day: Draft<time.Date?>) {
  live allowed = Server.orders.calendar()

  <div>
    <label>
      "Last day (optional)"
      <span class="input">
        <input
          type="date"
          aria-label="Last day (optional)"
          aria-describedby="last-day-hint"
          value={edit @last_day}
        />
        if @last_day.text() != "" {
          <button type="button" class="small ghost" on.click={@last_day.set(none)}>"Clear"</button>
        }
      </span>
      <small id="last-day-hint">
        "Tons that don't trade are carried into each new market, up to and including this day. With no last day, they lapse at the close."
        if @allowed is some(days) {
          " Choose from {locale.date(days.earliest)} to {locale.date(days.latest)}."
        }
      </small>
    </label>
  </div>
}

table limit_label(side: Side) -> Str {
  :offer => "Least you'd take, after hauling and the fee"
  :bid   => "Most you'd pay, at the terminal"
}

fn fee_hint(fee: Fee) -> Text {
  "The cooperative's fee is now {dollars(fee)} a ton. The fee at the close is the one that counts."
}

view Preview(
  side: Side,
  limit: Dollars,
  tons: Int?,
  charges: Charges,
  has_depot: Bool,
  last_price: Dollars?,
) {
  live at_terminal = charges.at_terminal(limit)

  <dl class="figures preview">
    if has_depot {
      <div><dt>"Hauling, as it stands"</dt> <dd>{dollars(charges.hauling)}</dd></div>
      <div><dt>"Fee, as it stands"</dt> <dd>{dollars(charges.fee)}</dd></div>
      <div><dt>"Your offer at the terminal"</dt> <dd>{dollars(@at_terminal)}</dd></div>
    }
    if last_price is some(price) {
      <div><dt>"Last price at the terminal"</dt> <dd>{dollars(price)}</dd></div>
    }
    if tons is some(count) {
      <div>
        <dt>
          "For all {tons_text(count)}, "
          if side is :offer { "you'd get at least" } else { "you'd pay at most" }
        </dt>
        <dd>{dollars(limit * count)}</dd>
      </div>
    }
  </dl>

  // A slipped digit could trade at a ruinous price on a thin day.
  if last_price is some(price) and (@at_terminal - price).abs() * 4 > price {
    <p class="warning">
      "That's more than 25% from the last price. Check that it's what you meant."
    </p>
  }
}
