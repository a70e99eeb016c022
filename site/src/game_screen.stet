// One game's screen, which turns into its replay when it's over.
import widgets/dialog
import ../../src/clusters
import ../../src/games
import ./layout { Shell, Title }
import ./play { Play }
import ./replay_player { ReplayPlayer }
import ./request_notice { RequestNotice }
import ./transcript { Transcript }
import ./verdict { Verdict }

view GameScreen(id: Text, term: Int) at "/clusters/{id}/terms/{term}" in Shell {
  live lobby = await Server.clusters.lobby(id)
  live board = await Server.games.board(id, term)

  <Title usual="Term {term} · {@lobby.name}" has_move={@lobby.activity is :to_move}/>
  <nav class="row" aria-label="This game">
    <a href="/clusters/{id}">"← {@lobby.name}"</a>
    <span class="muted">"Term {term}"</span>
    match @board {
      :playing(known) => <span class="badge">{known.kind.label}</span>
      :over(shown) => <span class="badge">{shown.kind.label}</span>
      :sitting_out => {}
    }
    if @lobby.is_host and @board is :playing(_) {
      <button class="ghost small end" on.click={call_off(id, term)}>"Call the game off"</button>
    }
  </nav>
  <RequestNotice id={id} lobby={@lobby}/>
  match @board {
    :playing(known) => <Play id={id} term={term} known={known}/>
    :sitting_out => <p class="empty">
      "This game began before you joined. Its replay will appear here."
    </p>
    :over(shown) => {
      <Verdict shown={shown}>
        if @lobby.activity is :to_move | :waiting {
          <a class="button primary" href="/clusters/{id}/terms/{@lobby.latest_term}">
            "Join term {@lobby.latest_term}"
          </a>
        } else {
          <a class="button" href="/clusters/{id}">"Play again"</a>
        }
      </Verdict>
      <ReplayPlayer shown={shown}/>
      <Transcript shown={shown}/>
    }
  }
}

action call_off(id: Text, term: Int) {
  skip if running

  detail = "It ends for everyone, and counts as a game that wasn't won."
  if await dialog.confirm(
    "Call this game off?",
    detail: detail,
    accept: "Call it off",
    is_destructive: true,
  ) {
    await Server.games.call_off(id, term)
  }
}
