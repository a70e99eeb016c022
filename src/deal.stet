// What's drawn when a cluster is restarted: everyone's number, and the links that are broken.
import ../share/basics {
  Freshness, Link, max_freshness, max_players, min_players, PlayerCount, Seat,
}
import ../share/setup { Damage }
import ./cluster { Member }
import ./network

pub data Player { name: Text, user_id: Text?, freshness: Freshness }

pub fn Player.is_bot(self) -> Bool { @user_id is none }

pub data Deal { players: List<Player>, broken: List<Link> }
  where min_players <= players.size <= max_players
    and has_no_ties(players)
    and network.is_connected(players.size, broken)

fn has_no_ties(players: [Player]) -> Bool {
  players.all(player => players.count(other => other.freshness == player.freshness) == 1)
}

pub fn draw(members: [Member], damage: Damage) -> Deal {
  claim result.players.size == members.size
  claim every seat, player in result.players {
    player.name == members[seat].name and player.user_id == members[seat].user_id
  }

  claim result.broken.size == damage.break_count(result.players.size)
  claim network.are_different_links(result.players.size, result.broken)

  size = PlayerCount.of(members.size) else panic("a restart counts the players first")
  numbers = network.draw(List.filled_by(max_freshness, i => i + 1), size)
  players = List.filled_by(size, seat => Player {
    name: members[seat].name,
    user_id: members[seat].user_id,
    freshness: numbers[seat],
  })

  Deal { players, broken: network.draw_breaks(size, damage) }
}

pub fn Deal.seat_of(self, user_id: Str) -> Seat? {
  claim if result is some(seat) { @players.get(seat)?.user_id == user_id }
  claim (result is none) == every player in @players { player.user_id != user_id }

  @players.find_where(player => player.user_id == user_id)
}

pub fn Deal.is_freshest(self, seat: Seat) -> Bool {
  claim result
    == (seat < @players.size
      and every player in @players { player.freshness <= @players[seat].freshness })

  candidate = @players.get(seat) else return false
  @players.all(player => player.freshness <= candidate.freshness)
}

pub fn Deal.freshest(self) -> Seat {
  claim @is_freshest(result)

  highest = @players.map(player => player.freshness).max()
  @players.find_where(player => player.freshness == highest) else never
}
