// The forms that place an order and change one.
import editing { Draft }
import widgets/dialog
import widgets/toasts
import ../../share/amounts { Dollars, Side }
import ../../src/depots { ListedDepot }
import ../../src/orders { OwnOrder, Terms }
import ./layout { AmountField }
import ./words { dollars, tons_text }

// A new order that's being written. It keeps the market that was open when it began, so that it's
// refused if that closes meanwhile.
pub data Ticket { market: Int, depot_id: Text? = none }

pub view NewOrderDialog(side: Side, ticket: Ticket, all_depots: List<ListedDepot>, on.close) {
  var draft = Draft<Terms>.blank().preset((edit new) => new.depot_id.set(ticket.depot_id))

  <dialog.Dialog aria-label="New {side.name}" on.close={on.close()}>
    <form
      edits={edit @draft}
      key={ticket.market}
      data-never-store=""
      on.submit={
        _ = await Server.orders.place(ticket.market, form)
        toasts.show("Your {side.name} is in, and sealed.", kind: :success)
        on.close()
      }
    >
      <h2>"New {side.name} in market {ticket.market}"</h2>
      <OrderFields side={side} terms={edit @draft} all_depots={all_depots}/>
      <footer>
        <button type="button" on.click={on.close()}>"Cancel"</button>
        <button class="primary">"Place {side.name}"</button>
      </footer>
    </form>
  </dialog.Dialog>
}

pub view ChangeOrderDialog(side: Side, order: OwnOrder, all_depots: List<ListedDepot>, on.close) {
  var draft = Draft.of(order.terms)

  <dialog.Dialog aria-label="Change your {side.name}" on.close={on.close()}>
    <form
      edits={edit @draft}
      key={order.id}
      data-never-store=""
      on.submit={
        await Server.orders.change(order.market, order.id, form)
        on.close()
      }
    >
      <h2>"Change your {side.name}"</h2>
      <OrderFields side={side} terms={edit @draft} all_depots={all_depots}/>
      <footer>
        <button type="button" on.click={on.close()}>"Cancel"</button>
        <button class="primary">"Save"</button>
      </footer>
    </form>
  </dialog.Dialog>
}

view OrderFields(side: Side, edit terms: Draft<Terms>, all_depots: List<ListedDepot>) {
  live depot = all_depots.first_where(it => it.id == @terms.depot_id.text())

  if side is :offer {
    <label>
      "From depot"
      <select value={edit @terms.depot_id} required>
        <option value="">"Choose a depot"</option>
        for choice in all_depots if choice.details.is_taking_offers or choice.id == @depot?.id {
          <option value={choice.id}>{choice.details.name}</option>
        }
      </select>
    </label>
  }
  <AmountField label="Quantity in tons" unit="t" value={edit @terms.tons}/>
  <AmountField label={limit_label(side)} unit="$ a ton" value={edit @terms.limit}/>
  if @terms.limit.value() is some(limit) {
    <Preview
      side={side}
      limit={limit}
      tons={@terms.tons.value()}
      hauling={@depot?.details.hauling}
    />
  }
}

table limit_label(side: Side) -> Str {
  :offer => "Least you'd take, after hauling"
  :bid   => "Most you'd pay, at the terminal"
}

view Preview(side: Side, limit: Dollars, tons: Int?, hauling: Dollars?) {
  <dl class="figures preview">
    if hauling is some(cost) {
      <div><dt>"Hauling, as it stands"</dt> <dd>{dollars(cost)}</dd></div>
      <div><dt>"Your offer at the terminal"</dt> <dd>{dollars(limit + cost)}</dd></div>
    }
    if tons is some(count) {
      <div>
        <dt>
          "For all {tons_text(count)}, "
          if side is :offer { "you'd get at least" } else { "you'd pay at most" }
        </dt>
        <dd>{dollars(limit * count)}</dd>
      </div>
    }
  </dl>
}
