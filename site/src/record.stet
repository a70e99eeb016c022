// How a cluster has done, with a link to each replay.
import extra/data_table
import widgets/relative_time { RelativeTime }
import ../../src/history { PastGame }
import ./verdict

pub view Record(id: Text, past: List<PastGame>) {
  live wins = past.count(played => played.outcome.is_win)
  live streak = past.find_where(played => not played.outcome.is_win) else past.size

  <section class="record">
    <h2>"Your record"</h2>
    if past.is_empty() {
      <p class="empty">"Each game that you finish will be here, with its replay."</p>
    } else {
      <dl class="stats">
        <div><dt>"Won"</dt><dd>"{@wins} of {past.size}"</dd></div>
        <div><dt>"Perfect"</dt><dd>"{past.count(played => played.outcome is :perfect)}"</dd></div>
        <div>
          <dt>"Full recoveries"</dt><dd>"{past.count(played => played.is_full_recovery)}"</dd>
        </div>
        <div><dt>"Streak"</dt><dd>"{@streak}"</dd></div>
      </dl>
      <PastGames id={id} past={past}/>
    }
  </section>
}

view PastGames(id: Text, past: List<PastGame>) {
  live columns = [
    data_table.column("replay", "Replay", has_data: false),
    data_table.column("kind", "Game"),
    data_table.column("outcome", "Outcome"),
    data_table.column("score", "Score"),
    data_table.column("leader", "Leader"),
    data_table.column("started", "Played"),
    data_table.column("players", "Players", cell_class: "wide-only"),
    data_table.column("dead_links", "Dead links", cell_class: "wide-only"),
  ]
  live table = data_table.table(past, played => "{played.term}", @columns)

  <data_table.Table table={@table} label="Past games">
    view cell(played, field) {
      match field {
        "replay" => <a class="row-link" href="/clusters/{id}/terms/{played.term}">
          "Term {played.term}"
        </a>
        "kind" => "{played.kind.label}"
        "outcome" => <span class="status {verdict.tone(played.outcome)}">
          {played.outcome.label}
        </span>
        "score" => if played.score is some(right) {
          if played.is_full_recovery { <span class="badge success">"Full recovery"</span> " " }
          "{right} of {played.links}"
        }
        "started" => <RelativeTime at={played.started} is_past={true}/>
        else => "{@table.cell_text(played, field)}"
      }
    }
  </data_table.Table>
  if @table.page_count > 1 { <data_table.Footer table={@table}/> }
}
