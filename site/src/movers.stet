// Tells a player who hasn't moved yet which of the other people have. It's above their form, so
// its size mustn't depend on that.
import icons { Icon }
import ../../share/basics { Seat }
import ../../src/perspective { Peer }

pub view Movers(peers: List<Peer>, own_seat: Seat, is_voting: Bool) {
  live turn = if is_voting { "vote" } else { "round" }

  // Bots keep nobody waiting.
  live others = List
    .filled_by(peers.size, seat => seat)
    .filter(seat => seat != own_seat and not peers[seat].is_bot)
  live awaited = @others.count(seat => not peers[seat].has_moved)

  <div class="movers" role="status">
    <p class.last={@awaited == 0}>
      if @awaited == 0 {
        "The {@turn} waits only for you."
      } else {
        "The {@turn} waits for you and {@awaited.with_noun("other", "others")}."
      }
    </p>
    <ul>
      for seat in @others {
        peer = peers[seat]
        <li class="seat-{seat}">
          <bdi>{peer.name}</bdi>
          " "
          <small class.moved={peer.has_moved}>
            <Icon name={if peer.has_moved { icons.check } else { icons.hourglass }}/>
            if peer.has_moved { "has moved" } else { "hasn't moved" }
          </small>
        </li>
      }
    </ul>
  </div>
}
