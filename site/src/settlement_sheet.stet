// The manager's part of a closed market's screen.
import icons { Icon }
import time
import extra/data_table { column }
import ../../src/settlement { Line }
import ./spreadsheet { download_sheet }
import ./words { dollars, tons_text, traded }

pub view SettlementSheet(market: Int, date: time.Date) {
  live found = Server.settlement.lines(market)

  lines = @found else return

  if lines.is_empty() { return }

  (sales, purchases) = (lines.filter(it => it.side is :offer), lines.filter(it => it.side is :bid))

  <section>
    <header>
      <h2>"Settlement"</h2>
      <button on.click={download(date, lines)}><Icon name={icons.download}/>"Download"</button>
    </header>
    <dl class="stats" id="settlement-stats">
      <div>
        <dt>"Mills pay"</dt> <dd>{total(purchases, "amount")}</dd> <dd>
          "for {total(purchases, "tons")}"
        </dd>
      </div>
      <div>
        <dt>"Farmers get"</dt> <dd>{total(sales, "amount")}</dd> <dd>
          "for {total(sales, "tons")}"
        </dd>
      </div>
      <div><dt>"Hauling takes"</dt> <dd>{total(sales, "hauling")}</dd></div>
      <div><dt>"Fees take"</dt> <dd>{total(sales, "fee")}</dd></div>
    </dl>
    <h3>"Sold, by depot"</h3>
    <Sales rows={sales}/>
    <h3>"Bought at the terminal"</h3>
    <Purchases rows={purchases}/>
  </section>
}

fn total(lines: [Line], field: Str) -> Text {
  match field {
    "tons" => tons_text(lines.sum(it => it.tons))
    "hauling" => dollars(lines.sum(it => it.hauling))
    "fee" => dollars(lines.sum(it => it.fee))
    else => dollars(lines.sum(it => it.amount))
  }
}

// On a phone, the address goes beside the name.
fn email_column() -> data_table.Column {
  column("email", "Email", width: 200, cell_class: "card-top")
}

view Sales(rows: List<Line>) {
  live columns = [
    column("trader", "Farmer"),
    email_column(),
    column("depot", "Depot", hidden: true),
    column("tons", "Quantity"),
    column("hauling", "Hauling"),
    column("fee", "Fee"),
    column("amount", "To pay"),
  ]
  live table = data_table.table(rows, line => line.id, @columns, is_paged: false)

  <data_table.GroupedTable table={@table} label="Sales" group_by="depot" id="sales" cell={LineCell}>
    view subtotal(group, field) { "{total(@table.rows_at(group.positions), field)}" }
  </data_table.GroupedTable>
}

view Purchases(rows: List<Line>) {
  live columns = [
    column("trader", "Mill"),
    email_column(),
    column("tons", "Quantity"),
    column("amount", "To bill"),
  ]
  live table = data_table.table(rows, line => line.id, @columns, is_paged: false)

  <data_table.Table table={@table} label="Purchases" id="purchases" cell={LineCell}/>
}

view LineCell(line: Line, field: Text) {
  match field {
    "trader" => <span class="whole">{line.trader}</span>
    "email" => <span class="muted whole">{line.email}</span>
    "tons" => "{tons_text(line.tons)}"
    "hauling" => "{dollars(line.hauling)}"
    "fee" => "{dollars(line.fee)}"
    else => "{dollars(line.amount)}"
  }
}

fn download(date: time.Date, lines: [Line]) {
  var sheet: List<List<Text>> = [
    ["Trader", "Email", "Trade", "Depot", "Tons", "Hauling", "Fee", "Amount"],
  ]
  for line in lines {
    Line { trader, email, side, depot, tons, hauling, fee, amount, .. } = line
    sheet.push([trader, email, traded(side), depot, "{tons}", "{hauling}", "{fee}", "{amount}"])
  }

  download_sheet("settlement-{date}", sheet)
}
