// The depots and their hauling costs.
import extra/data_table { column }
import ../../src/depots
import ./layout { Shell }
import ./words { dollars }

view DepotsScreen() at "/depots" in Shell {
  live all_depots = await Server.depots.list()
  live columns = [column("name", "Depot"), column("hauling", "Hauling per ton")]
  live table = data_table.table(@all_depots, depot => depot.id, @columns, is_paged: false)

  <title>"Depots"</title>
  <header>
    <hgroup>
      <h1>"Depots"</h1>
      <p>"Hauling to the rail terminal is added to each offer when the market closes."</p>
    </hgroup>
  </header>
  <data_table.Table table={@table} label="Depots" empty="There are no depots yet.">
    view cell(depot, field) {
      match field {
        "hauling" => "{dollars(depot.hauling)}"
        else => "{depot.name}"
      }
    }
  </data_table.Table>
}
