// Whose notes keep vanishing, and who keeps waking up freshest.
import extra/data_table
import ../../src/luck { LuckRow }

// The rows stay in the server's order, so that every member sees the same table.
pub view LuckTable(rows: List<LuckRow>) {
  live columns = [
    data_table.column("name", "Server", sortable: false),
    data_table.column("sent", "Sent", sortable: false),
    data_table.column("vanished", "Vanished", sortable: false),
    data_table.column("share", "Share", sortable: false),
    data_table.column("freshest", "Freshest", sortable: false),
  ]
  live table = data_table.table(rows, row => row.name, @columns)

  <section class="luck">
    <h2>"Luck"</h2>
    <p class="muted">"In the latest 100 games. Each one counts once it's over."</p>
    <data_table.Table table={@table} label="Luck" cards={false}>
      view cell(row, field) {
        match field {
          "name" => <span class="name">{row.name}</span>
          "share" => if row.share is some(percent) { "{percent}%" } else { "–" }
          else => "{@table.cell_text(row, field)}"
        }
      }
    </data_table.Table>
  </section>
}
