// A cluster between games: who is in it, and how it has done.
import router
import widgets/dialog
import ../../src/clusters
import ../../src/history
import ../../src/luck
import ./layout { Shell, Title }
import ./luck_table { LuckTable }
import ./next_game { NextGame }
import ./record { Record }
import ./request_notice { RequestNotice }
import ./roster { Roster }

view LobbyScreen(id: Text) at "/clusters/{id}" in Shell {
  live lobby = await Server.clusters.lobby(id)
  live past = await Server.history.recent(id)
  live standings = await Server.luck.standings(id)
  var term_on_arrival = @lobby.latest_term

  // Whoever is waiting here when a game begins is taken straight to it.
  task follow_restart {
    run while @lobby.latest_term > @term_on_arrival and @lobby.activity is :to_move

    router.push("/clusters/{id}/terms/{@lobby.latest_term}")
  }

  <Title usual={@lobby.name} has_move={@lobby.activity is :to_move}/>
  <header>
    <h1>{@lobby.name}</h1>
    <button class="ghost" on.click={leave(id)}>"Leave the cluster"</button>
  </header>
  <RequestNotice id={id} lobby={@lobby}/>
  <div class="halves">
    <Roster id={id} lobby={@lobby}/>
    <NextGame id={id} lobby={@lobby}/>
  </div>
  if @standings is some(rows) { <LuckTable rows={rows}/> }
  <Record id={id} past={@past}/>
}

action leave(id: Text) {
  skip if running

  detail = "Any game that you're playing is called off. If you're the last person here, the cluster and its replays are deleted."
  if await dialog.confirm(
    "Leave this cluster?",
    detail: detail,
    accept: "Leave",
    is_destructive: true,
  ) {
    await Server.clusters.leave(id)
    router.push("/")
  }
}
