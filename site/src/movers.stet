// Tells a player who hasn't moved yet which of the other people have. It's above their form, so
// its size mustn't depend on that.
import icons { Icon }
import ../../share/knowledge { Perspective }

pub view Movers(known: Perspective) {
  live turn = if known.is_voting() { "vote" } else { "round" }
  live awaited = known.awaited().size

  <div class="movers" role="status">
    <p class.last={@awaited == 0}>
      if @awaited == 0 {
        "The {@turn} waits only for you."
      } else {
        "The {@turn} waits for you and {@awaited.with_noun("other", "others")}."
      }
    </p>
    <ul>
      for seat in known.other_people() {
        peer = known.peers[seat]
        <li class="seat-{seat}">
          <bdi>{peer.name}</bdi>
          " "
          <small class.moved={peer.has_moved}>
            <Icon name={if peer.has_moved { icons.check } else { icons.hourglass }}/>
            if peer.has_moved { "has moved" } else { "hasn't moved" }
          </small>
        </li>
      }
    </ul>
  </div>
}
