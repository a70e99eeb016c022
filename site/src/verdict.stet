// How a game ended, in words.
import icons { Icon }
import ../../share/outcome { Outcome }
import ../../src/replay { Replay }

pub table tone(ended: Outcome) -> Literal {
  :perfect    => "success"
  :stale      => "warning"
  :split      => "danger"
  :called_off => "muted"
}

// `children` is for what to do next.
pub view Verdict(shown: Replay, children: view()) {
  <div class="card verdict">
    <span class={tone(shown.outcome)}>
      <Icon name={if shown.outcome.is_win { icons.crown } else { icons.unplug }}/>
    </span>
    <div role="status">
      <h1 class={tone(shown.outcome)}>{shown.outcome.label}</h1>
      <p>{explanation(shown)}</p>
      if shown.score is some(score) {
        <p class="score">
          if score.is_full_recovery { <strong class="success">"Full recovery! "</strong> }
          "You got {score.right} of {score.links} links right."
        </p>
      }
    </div>
    children()
  </div>
}

fn explanation(shown: Replay) -> Text {
  best = shown.players[shown.freshest]
  truth = "{best.name} was the freshest, with {best.freshness}."
  if shown.leader is some(seat) {
    leader = shown.players[seat]
    return if seat == shown.freshest {
      "You win! Everyone named {leader.name}, who was the freshest, with {leader.freshness}."
    } else {
      "You win! Everyone named {leader.name}, who had {leader.freshness}. But {truth}"
    }
  }

  if shown.outcome is :called_off { return "This game was stopped early. {truth}" }
  if shown.players.any(player => player.choice is none) {
    return "You lose: not everyone named a leader in time. {truth}"
  }

  leaders = Set.of(shown.players.filter_map(player => player.choice))
  "You lose: you named {leaders.size} different leaders. {truth}"
}
