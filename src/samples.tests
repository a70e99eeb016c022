// A game and a cluster for the tests that run without a server.
import ../share/basics { Link }
import ./cluster { Cluster, Member }
import ./deal { Deal, Player }
import ./game { Game }
import ./state { State }

// Bo is the freshest, and only the link from Ann to Bo is broken.
pub fn sample_game() -> Game {
  players: List<Player> = [
    Player { name: "Ann", user_id: "ann", freshness: 40 },
    Player { name: "Bo", user_id: "bo", freshness: 87 },
    Player { name: "Cy", user_id: "cy", freshness: 12 },
  ]

  Game {
    deal: Deal { players, broken: [Link { from: 0, to: 1 }] },
    damage: :flaky,
    started: Moment.epoch(),
  }
}

// The sample game's players.
pub fn sample_members() -> List<Member> {
  sample_game().deal.players.map(player => Member { name: player.name, user_id: player.user_id })
}

pub const short_code = "K7QM2X9D"

// Has one cluster, "old", which Ann hosts and which has played these games. It's as an early
// release saved it, with a code of 8 characters and no list of who has stayed.
pub fn with_old_cluster(games: [Game], members: List<Member> = sample_members()) -> State {
  var db = State {}
  db.clusters.insert("old", Cluster {
    name: "Lunch",
    code: short_code,
    host_id: "ann",
    members,
    latest_term: games.size,
  })

  for at, played in games { db.add_game("old", at + 1, played) }
  db
}
