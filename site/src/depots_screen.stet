// The depots, their hauling costs and the fee, which a manager can change.
import editing { Draft }
import extra/data_table { actions_column, column }
import widgets/dialog
import ../../share/amounts { Dollars, Fee }
import ../../share/charges { Charges }
import ../../src/account
import ../../src/depots { Details, ListedDepot }
import ../../src/fees
import ../../src/prices
import ./fee_card { FeeCard }
import ./layout { AmountField, Field, Shell }
import ./words { dollars }

view DepotsScreen() at "/depots" in Shell {
  live all_depots = await Server.depots.list()
  live current_fee = await Server.fees.current()
  live role = await Server.account.my_role()
  live latest = await Server.prices.latest()
  var is_adding = false
  var edited_id: Text? = none

  <title>"Depots"</title>
  <header>
    <hgroup>
      <h1>"Depots"</h1>
      <p>
        "Hauling to the rail terminal and the fee are added to each offer when the market closes."
      </p>
    </hgroup>
    if @role is :manager {
      <button class="primary" on.click={@is_adding = true}>"Add a depot"</button>
    }
  </header>
  <FeeCard fee={@current_fee} may_edit={@role is :manager}/>
  <DepotTable
    rows={@all_depots}
    last_price={@latest?.price}
    fee={@current_fee}
    may_edit={@role is :manager}
    on.choose={@edited_id = value}
  />
  if @is_adding { <NewDepotDialog on.close={@is_adding = false}/> }
  if @all_depots.first_where(depot => depot.id == @edited_id) is some(edited) {
    <EditDepotDialog depot={edited} on.close={@edited_id = none}/>
  }
}

view DepotTable(
  rows: List<ListedDepot>,
  last_price: Dollars?,
  fee: Fee,
  may_edit: Bool,
  on.choose: Text,
) {
  live columns = [
    column("details.name", "Depot"),
    column("details.is_taking_offers", "Status"),
    column("details.hauling", "Hauling per ton"),
    column("net", "Last price, less hauling and fee", numeric: true, has_data: false),
    actions_column("Actions", width: 96),
  ].filter(it => may_edit or not it.is_actions)
  live table = data_table.table(rows, depot => depot.id, @columns, is_paged: false)

  <data_table.Table
    table={@table}
    label="Depots"
    id="depots"
    class="long-headings"
    empty="There are no depots yet."
  >
    view cell(depot, field) {
      Details { name, hauling, is_taking_offers } = depot.details
      charges = Charges(:offer, hauling, fee)
      match field {
        "details.name" => <span class="whole">{name}</span>
        "details.hauling" => "{dollars(hauling)}"
        "net" => "{last_price.map(price => dollars(charges.own_price(price))) else "None yet"}"
        "details.is_taking_offers" => <span class="status" class.success={is_taking_offers}>
          if is_taking_offers { "Taking offers" } else { "Paused" }
        </span>
        else => <button class="small" aria-label="Edit {name}" on.click={on.choose(depot.id)}>
          "Edit"
        </button>
      }
    }
  </data_table.Table>
}

view NewDepotDialog(on.close) {
  var draft = Draft<Details>.blank()

  <dialog.Dialog aria-label="New depot" on.close={on.close()}>
    <form
      edits={edit @draft}
      key={1}
      on.submit={
        _ = await Server.depots.add(form)
        on.close()
      }
    >
      <h2>"New depot"</h2>
      <DepotFields depot={edit @draft} on.cancel={on.close()}/>
    </form>
  </dialog.Dialog>
}

view EditDepotDialog(depot: ListedDepot, on.close) {
  var draft = Draft.of(depot.details)

  <dialog.Dialog aria-label="Edit depot" on.close={on.close()}>
    <form
      edits={edit @draft}
      key={depot.id}
      on.submit={
        await Server.depots.update(depot.id, form)
        on.close()
      }
    >
      <h2>"Edit {depot.details.name}"</h2>
      <p class="muted">
        "A new cost counts from the next close. Past trades keep the cost they had."
      </p>
      <DepotFields depot={edit @draft} on.cancel={on.close()}/>
    </form>
  </dialog.Dialog>
}

view DepotFields(edit depot: Draft<Details>, on.cancel) {
  <Field label="Name" value={edit @depot.name} required autocomplete="off"/>
  <AmountField label="Hauling to the terminal" unit="$ a ton" value={edit @depot.hauling}/>
  <label>
    <input type="checkbox" role="switch" checked={edit @depot.is_taking_offers}/>
    "Take new offers"
  </label>
  <footer>
    <button type="button" on.click={on.cancel()}>"Cancel"</button>
    <button class="primary">"Save"</button>
  </footer>
}
