// The lobby's way into a game. The host restarts the cluster here, and the others wait for that.
import icons { Icon }
import ../../share/basics { min_players, PlayerCount }
import ../../share/setup { Damage, Kind, Pace }
import ../../src/clusters { Lobby }
import ../../src/games

pub view NextGame(id: Text, lobby: Lobby) {
  <div class="card stack">
    if lobby.activity is not :idle {
      <h2>"Term {lobby.latest_term} is under way"</h2>
      if lobby.activity is :sitting_out {
        <p class="muted">"It began before you joined. You'll be in the next one."</p>
      } else {
        <a class="button primary" href="/clusters/{id}/terms/{lobby.latest_term}">
          "Back to the game"
        </a>
      }
    } else if PlayerCount.of(lobby.members.size) is some(players) {
      if lobby.is_host {
        <RestartForm id={id} players={players}/>
      } else {
        <h2>"The cluster is down"</h2>
        <p class="row muted"><span class="spinner"></span>"Waiting for the host to restart it"</p>
      }
    } else {
      missing = min_players - lobby.members.size
      <h2>"You need {missing.with_noun("more server", "more servers")}"</h2>
      <p class="muted">
        "Send your friends the link or the code. The host can also fill any seat with a bot, which is a good way to learn the game."
      </p>
    }
  </div>
}

table aim(chosen: Kind) -> Str {
  :election    => "Agree on a leader"
  :post_mortem => "Find the dead links too"
}

// These outlast the form, so that the next game starts out like the last.
var kind = Kind.election
var damage = Damage.degraded
var pace = Pace.untimed

view RestartForm(id: Text, players: PlayerCount) {
  <form on.submit={_ = await Server.games.restart(id, @damage, @pace, @kind)}>
    <h2>"The cluster is down"</h2>
    <fieldset class="choices">
      <legend>"Which game?"</legend>
      for choice in Kind.all {
        <label>
          <input
            type="radio"
            name="kind"
            aria-label={choice.label}
            checked={@kind == choice}
            on.change={@kind = choice}
          />
          {choice.label}
          <small>{aim(choice)}</small>
        </label>
      }
    </fieldset>
    <fieldset class="choices">
      <legend>"How many of its {setup.link_count(players)} links will break?"</legend>
      for choice in Damage.all {
        <label>
          <input
            type="radio"
            name="damage"
            aria-label={choice.label}
            checked={@damage == choice}
            on.change={@damage = choice}
          />
          {choice.label}
          <small>"{choice.break_count(players)} dead"</small>
        </label>
      }
    </fieldset>
    <fieldset class="choices">
      <legend>"Time limit for each round"</legend>
      for choice in Pace.all {
        <label>
          <input type="radio" name="pace" checked={@pace == choice} on.change={@pace = choice}/>
          {choice.label}
        </label>
      }
    </fieldset>
    <button class="primary"><Icon name={icons.power}/>"Restart the cluster"</button>
    <small class="muted">"The breaks are kept secret even from you, so you play too."</small>
  </form>
}
