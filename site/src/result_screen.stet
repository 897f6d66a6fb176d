// How one market ended.
import locale
import extra/data_table { column }
import ../../share/amounts { Dollars }
import ../../share/market_day { market_zone }
import ../../src/account
import ../../src/prices { DayPrice, DepotPrice }
import ../../src/trades
import ./layout { Shell }
import ./outcome_list { OutcomeList }
import ./price_stats { Change }
import ./settlement_sheet { SettlementSheet }
import ./words { dollars, tons_text }

view ResultScreen(market: Int) at "/prices/{market}" in Shell {
  live closed = await Server.prices.closed_market(market)
  live outcomes = await Server.trades.in_market(market)
  live role = await Server.account.my_role()
  live date = locale.date(@closed.day.date, :full)

  <title>"Market {market}"</title>
  <header>
    <hgroup>
      <h1>{@date}</h1>
      <p>
        "Market {market} closed at {locale.moment_time(@closed.closed_at, zone: market_zone)} CST."
      </p>
    </hgroup>
    <div class="row">
      if market > 1 { <a class="button" href="/prices/{market - 1}">"Earlier"</a> }
      if @closed.has_next { <a class="button" href="/prices/{market + 1}">"Later"</a> }
    </div>
  </header>
  <DayStats day={@closed.day}/>
  if not @outcomes.is_empty() {
    <section><h2>"Your orders"</h2> <OutcomeList outcomes={@outcomes}/></section>
  }
  if @role is :manager {
    <SettlementSheet market={market} date={@closed.day.date}/>
  }
  if not @closed.depots.is_empty() { <DepotPrices rows={@closed.depots} fee={@closed.fee}/> }
}

view DayStats(day: DayPrice) {
  if day.price is some(price) {
    <dl class="stats board" id="day-stats">
      <div class="headline">
        <dt>"Price at the terminal"</dt>
        <dd>{dollars(price)}</dd>
        <dd><Change amount={day.change}/></dd>
      </div>
      <div><dt>"Bought and sold"</dt> <dd>{tons_text(day.tons)}</dd></div>
      <div><dt>"Value at the terminal"</dt> <dd>{dollars(price * day.tons)}</dd></div>
    </dl>
  } else {
    <p class="alert">"No bid met an offer, so this market has no price."</p>
  }
}

view DepotPrices(rows: List<DepotPrice>, fee: Dollars) {
  live columns = [
    column("name", "Depot"), column("hauling", "Hauling that day"),
    column("price", "Farmer's price"),
  ]
  live table =
    data_table.table(rows, depot => depot.name, @columns, default_sort: "name", is_paged: false)

  <section>
    <h2>"At each depot"</h2>
    if fee > 0 {
      <p class="muted">
        "The farmer's price is after hauling and that day's fee of {dollars(fee)} a ton."
      </p>
    }
    <data_table.Table
      table={@table}
      label="Prices at the depots"
      id="depot-prices"
      class="long-headings"
      cards={false}
    >
      view cell(depot, field) {
        match field {
          "hauling" => "{dollars(depot.hauling)}"
          "price" => "{dollars(depot.price)}"
          else => <span class="whole">{depot.name}</span>
        }
      }
    </data_table.Table>
  </section>
}
