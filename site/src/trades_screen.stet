// A trader's own trades, a year at a time.
import icons { Icon }
import locale
import extra/data_table { column }
import ../../share/amounts { Side }
import ../../src/trades { Outcome }
import ./layout { Shell }
import ./spreadsheet { download_sheet }
import ./words { dollars, tons_text, traded }

view TradesScreen(edit year: Int? = none) at "/trades" in Shell {
  live book = await Server.trades.in_year(@year)

  <title>"Your trades"</title>
  <header>
    <hgroup>
      <h1>
        "Your trades" if @book.year is some(shown) { " in {shown}" }
      </h1>
      <p>"Only you and the cooperative's managers can see these."</p>
    </hgroup>
    <div class="row">
      if @book.years.size > 1 {
        <div class="segmented" role="group" aria-label="Year">
          for choice in @book.years {
            <button aria-pressed={choice == @book.year} on.click={@year = choice}>
              "{choice}"
            </button>
          }
        </div>
      }
      if @book.year is some(shown) {
        <button on.click={download(shown, @book.trades)}>
          <Icon name={icons.download}/>"Download"
        </button>
      }
    </div>
  </header>
  if @book.trades.is_empty() {
    <p class="empty">"Your trades will be listed here once an order of yours is filled."</p>
  } else {
    // Someone whose role has changed may have both sold and bought.
    for side in Side.all key side {
      <Totals side={side} rows={@book.trades.filter(it => it.side == side)}/>
    }
    <TradeTable rows={@book.trades}/>
  }
}

view Totals(side: Side, rows: List<Outcome>) {
  (tons, amount) = (rows.sum(it => it.filled), rows.sum(it => it.amount))
  fees = rows.sum(it => it.fee * it.filled)

  if tons > 0 {
    <dl class="stats">
      <div><dt>{traded(side)}</dt> <dd>{tons_text(tons)}</dd></div>
      <div>
        <dt>
          if side is :offer { "Earned" } else { "Cost" }
        </dt> <dd>{dollars(amount)}</dd>
        if side is :offer { <dd>"after hauling and fees"</dd> }
      </div>
      <div><dt>"Average per ton"</dt> <dd>{dollars(amount.div(tons, :half_up))}</dd></div>
      if fees > 0 { <div><dt>"Fees taken"</dt> <dd>{dollars(fees)}</dd></div> }
    </dl>
  }
}

view TradeTable(rows: List<Outcome>) {
  live has_sales = rows.any(it => it.side is :offer)
  live columns = [
    column("date", "Date"),
    column("depot", "Depot"),
    column("filled", "Quantity"),
    column("price", "Terminal price"),
    column("hauling", "Hauling"),
    column("fee", "Fee"),
    column("own_price", "Your price"),
    column("amount", "Amount"),
  ].filter(it => @has_sales or it.field is not "depot" | "hauling" | "fee" | "own_price")

  // A carried order has a trade in each market where it was filled.
  live table =
    data_table.table(rows, trade => "{trade.market}-{trade.id}", @columns, default_sort: "-date")

  <data_table.Table table={@table} label="Your trades" id="trades" class="many-columns">
    view cell(trade, field) {
      match field {
        "date" => <a class="row-link" href="/prices/{trade.market}">{locale.date(trade.date)}</a>
        "depot" => <span class="whole">{trade.depot else "Bought at the terminal"}</span>
        "filled" => "{tons_text(trade.filled)}"
        "price" => "{dollars(trade.price else 0)}"
        "hauling" => "{dollars(trade.hauling)}"
        "fee" => "{dollars(trade.fee)}"
        "own_price" => "{dollars(trade.own_price else 0)}"
        else => "{dollars(trade.amount)}"
      }
    }
  </data_table.Table>
  <data_table.Footer table={@table}/>
}

fn download(year: Int, rows: [Outcome]) {
  var sheet: List<List<Text>> = [
    [
      "Date", "Trade", "Depot", "Tons", "Terminal price", "Hauling per ton", "Fee per ton",
      "Amount",
    ],
  ]
  for Outcome { date, side, depot, filled, price, hauling, fee, amount, .. } in rows {
    sheet.push([
      "{date}",
      traded(side),
      depot else "",
      "{filled}",
      "{price else 0}",
      "{hauling}",
      "{fee}",
      "{amount}",
    ])
  }

  download_sheet("trades-{year}", sheet)
}
