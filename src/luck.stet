// Whose notes keep vanishing, and who keeps waking up freshest.
import fields
import server/backend { User }
import ../share/basics { Seat }
import ./access
import ./cluster { Member }
import ./game { Game }
import ./history
import ./state { State }

// `share` is the percentage of their notes that vanished, if they sent any.
pub data LuckRow { name: Text, sent: Size, vanished: Size, share: Int?, freshest: Size }

pub LuckRow is fields.Fields

// The unluckiest member comes first. There's no table until a game is over, and a running game is
// never counted, since that would give away its dead links and its freshest player.
export query standings(user: User, db: State, id: Text) -> List<LuckRow>? {
  members = access.own_cluster(db, user, id).members
  counted = history.latest_games(db, user, id)
  if counted.is_empty() { return none }
  var rows = members.map(member => row_of(member, counted))
  rows.sort_with(is_unluckier)
  rows
}

fn row_of(member: Member, counted: [(Int, Game)]) -> LuckRow {
  var sent: Size = 0, vanished: Size = 0, freshest: Size = 0
  for (_, played) in counted {
    if sat_at(member, played, played.deal.freshest()) { freshest += 1 }
    for note in played.notes {
      if note.round > played.closed_rounds or not sat_at(member, played, note.from) { continue }
      sent += 1
      if not played.has_arrived(note) { vanished += 1 }
    }
  }

  LuckRow { name: member.name, sent, vanished, share: percentage(vanished, sent), freshest }
}

// A member's seat can differ from one game to the next.
fn sat_at(member: Member, played: Game, seat: Seat) -> Bool {
  played.deal.players.get(seat) is some(player) and member.is_known_as(player.name, player.user_id)
}

// Halves are rounded up.
fn percentage(part: Size, whole: Size) -> Int? {
  if whole == 0 { none } else { (200 * Int(part) + whole) / (2 * Int(whole)) }
}

// This compares the exact shares, which may differ where the percentages don't.
fn is_unluckier(one: LuckRow, other: LuckRow) -> Bool {
  one.sent > 0
    and (other.sent == 0 or Int(one.vanished) * other.sent > Int(other.vanished) * one.sent)
}
