// What a host chooses when they restart a cluster.
import ./basics { PlayerCount }

// In a Post-mortem, the players also report which of their links they think are dead.
pub table Kind | label: Str {
  election     | "Election"
  post_mortem  | "Post-mortem"
}

pub table Damage | label: Str | sixths: Size {
  flaky          | "Flaky"    | 1
  degraded       | "Degraded" | 2
  meltdown       | "Meltdown" | 3
}

// How long each round may take, and the vote too.
pub table Pace | label: Str | limit: Duration? {
  untimed      | "None"     | none
  steady       | "2 min"    | 2m
  brisk        | "45 sec"   | 45s
}

pub fn Pace.deadline(self, opened: Moment) -> Moment? { opened + (try @limit) }

pub fn link_count(players: PlayerCount) -> Size { players * (players - 1) }

pub fn Damage.break_count(self, players: PlayerCount) -> Size { link_count(players) * @sixths / 6 }

expect Damage.all.map(damage => damage.break_count(3)) == [1, 2, 3]
expect Damage.all.map(damage => damage.break_count(5)) == [3, 6, 10]
