// Every note of a game that's over, to search and filter.
import fields
import extra/data_table { DataTable, Query }
import ../../src/replay { Replay }
import ./note_words { NoteWords }

data NoteRow { round: Int, from: Text, to: Text, text: Text, fate: Text }

NoteRow is fields.Fields

pub view Transcript(shown: Replay) {
  live names = shown.players.map(player => player.name)
  live rows = shown.notes.sorted_by(it => (it.note.round, it.note.from)).map(traced => NoteRow {
    round: traced.note.round,
    from: shown.players[traced.note.from].name,
    to: shown.players[traced.note.to].name,
    text: traced.note.text,
    fate: if traced.has_arrived { "Arrived" } else { "Vanished" },
  })

  live columns = [
    data_table.column("text", "Note", cell_class: "wrap"),
    data_table.column("round", "Round"),
    data_table.column("from", "From", filter: true),
    data_table.column("to", "To", filter: true),
    data_table.column("fate", "Fate", filter: true),
  ]
  var query = Query { page_size: 10 }
  live table = data_table.table(
    @rows,
    row => "{row.round} {row.from}",
    @columns,
    @query,
    on.query: @query = value,
  )
  live vanished = shown.notes.count(traced => not traced.has_arrived)

  <section>
    <h2>"Every note " <small class="muted">"{@rows.size} sent, {@vanished} vanished"</small></h2>
    <DataTable table={@table} label="Every note" empty="No round was finished.">
      view cell(row, field) {
        match field {
          "text" => <NoteWords text={row.text} names={@names}/>
          "fate" => <span class="status {if row.fate == "Arrived" { "success" } else { "danger" }}">
            {row.fate}
          </span>
          else => "{@table.cell_text(row, field)}"
        }
      }
    </DataTable>
  </section>
}
