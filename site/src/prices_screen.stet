// The price history, at the terminal or at a depot after hauling and the fee.
import locale
import extra/data_table { column }
import ../../share/period { Period }
import ../../src/depots
import ../../src/prices { History }
import ./layout { Shell }
import ./price_chart { PriceChart }
import ./price_stats { Change, PriceStats }
import ./words { dollars, tons_text }

view PricesScreen(edit period: Period = :quarter, edit depot: Text? = none) at "/prices" in Shell {
  live history = await Server.prices.history(@period, @depot)
  live latest = await Server.prices.latest()
  live all_depots = await Server.depots.list()

  <title>"Prices"</title>
  <header>
    <hgroup><h1>"Prices"</h1><p>"One price a day, in dollars a ton."</p></hgroup>
    <div class="row">
      <select aria-label="Compare with a depot" value={edit @depot}>
        <option value="">"Terminal only"</option>
        for choice in @all_depots {
          <option value={choice.id}>"Also at {choice.details.name}"</option>
        }
      </select>
      <div class="segmented" role="group" aria-label="Period">
        for choice in Period.all key choice {
          <button aria-pressed={choice == @history.period} on.click={@period = choice}>
            {choice.label}
          </button>
        }
      </div>
    </div>
  </header>
  if @latest is some(latest) {
    <PriceStats latest={latest} history={@history}/>
  }
  <PriceChart history={@history}/>
  <PriceTable history={@history}/>
}

view PriceTable(history: History) {
  live columns = [
    column("date", "Date"),
    column("price", "Terminal"),
    column("change", "Change"),
    column("at_depot", history.depot_name else ""),
    column("tons", "Traded"),
  ].filter(it => history.depot_name is not none or it.field != "at_depot")
  live table =
    data_table.table(history.days, day => "{day.market}", @columns, default_sort: "-date")

  <data_table.Table
    table={@table}
    label="Price history"
    id="history"
    class="long-headings"
    empty="No market has closed yet."
  >
    // This column's heading is a depot's name.
    view header(index, heading) {
      <data_table.Header
        table={@table}
        index={index}
        column={heading}
        class.whole={heading.field == "at_depot"}
      />
    }
    view cell(day, field) {
      match field {
        "date" => <a class="row-link" href="/prices/{day.market}">{locale.date(day.date)}</a>
        "price" => "{day.price.map(dollars) else "No trade"}"
        "change" => <Change amount={day.change}/>
        "at_depot" => "{day.at_depot.map(dollars) else ""}"
        else => "{tons_text(day.tons)}"
      }
    }
  </data_table.Table>
  if not history.days.is_empty() { <data_table.Footer table={@table}/> }
}
