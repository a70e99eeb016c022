// Whose notes keep vanishing, and who keeps waking up freshest.
import fields
import server/backend { User }
import ../share/basics { Link, Note, Seat }
import ./access
import ./cluster { Member }
import ./deal { Player }
import ./game { Game }
import ./history
import ./state { State }

// `share` is the percentage of their notes that vanished, if they sent any.
pub data LuckRow { name: Text, sent: Size, vanished: Size, share: Int?, freshest: Size }

pub LuckRow is fields.Fields

// The unluckiest member comes first. There's no table until a game is over, and a running game is
// never counted, since that would give away its dead links and its freshest player.
export query standings(user: User, db: State, id: Text) -> List<LuckRow>? {
  spec covered = history.covered_games(db, id)
  claim succeeds == (db.is_member(id, user.id) and covered is not none)
  claim if succeeds and covered is some(games) and db.clusters.row(id) is some(saved) {
    match result {
      none => games.is_empty()
      some(shown) => not games.is_empty()
        and if rows_for(saved.members, games) returns rows { identical(shown, rows) }
    }
  }

  members = access.own_cluster(db, user, id).members
  counted = history.latest_games(db, user, id)
  if counted.is_empty() { none } else { rows_for(members, counted) }
}

fn rows_for(members: [Member], counted: [(Int, Game)]) -> List<LuckRow> {
  claim result.size == members.size
  claim every member in members {
    any row in result { is_true_row(row, member, counted) }
  }

  claim every row in result {
    any member in members { is_true_row(row, member, counted) }
  }

  // Nobody loses more notes than they sent, or is freshest more often than there were games.
  claim every row in result { row.vanished <= row.sent and row.freshest <= counted.size }

  // The largest exact share comes first, those who sent nothing last, and ties keep their order.
  claim every later, row in result {
    every above in result[..later] {
      row.sent == 0 or (above.sent > 0 and above.vanished * row.sent >= row.vanished * above.sent)
    }
  }

  claim keeps_ties(result, members.map(member => row_of(member, counted)), is_unluckier)

  var rows = members.map(member => row_of(member, counted))
  prove is_strict_weak_order(rows, is_unluckier)
  rows.sort_with(is_unluckier)
  rows
}

fn row_of(member: Member, counted: [(Int, Game)]) -> LuckRow {
  claim is_true_row(result, member, counted)
  claim result.vanished <= result.sent and result.freshest <= counted.size

  var sent: Size = 0, vanished: Size = 0, freshest: Size = 0
  for done, (_, played) in counted {
    invariant sent == counted[..done].sum(it => sent_in(it.1, member))
    invariant vanished == counted[..done].sum(it => vanished_in(it.1, member))
    invariant freshest == counted[..done].count(it => was_freshest(it.1, member))
    invariant vanished <= sent

    if sat_at(member, played, played.deal.freshest()) { freshest += 1 }
    spec (sent_before, vanished_before) = (sent, vanished)
    for at, note in played.notes {
      invariant sent == sent_before + played.notes[..at].count(it => is_sent_by(it, played, member))
      invariant vanished
        == vanished_before + played.notes[..at].count(
          it => is_sent_by(it, played, member) and is_on_dead_link(it, played)
        )
      invariant vanished <= sent

      if note.round > played.closed_rounds or not sat_at(member, played, note.from) { continue }
      sent += 1
      if not played.has_arrived(note) { vanished += 1 }
    }
  }

  LuckRow { name: member.name, sent, vanished, share: percentage(vanished, sent), freshest }
}

// A member's seat can differ from one game to the next.
fn sat_at(member: Member, played: Game, seat: Seat) -> Bool {
  played.deal.players.get(seat) is some(player) and member.is_known_as(player.name, player.user_id)
}

// Halves are rounded up.
fn percentage(part: Size, whole: Size) -> Int? {
  if whole == 0 { none } else { (200 * Int(part) + whole) / (2 * Int(whole)) }
}

// This compares the exact shares, which may differ where the percentages don't.
fn is_unluckier(one: LuckRow, other: LuckRow) -> Bool {
  // Nothing else breaks a tie.
  claim if (one.sent == 0) == (other.sent == 0)
      and one.vanished * other.sent == other.vanished * one.sent {
    not result
  }

  one.sent > 0
    and (other.sent == 0 or i128(one.vanished) * other.sent > i128(other.vanished) * one.sent)
}

// ## What the claims mean

spec fn is_true_row(row: LuckRow, member: Member, covered: [(Int, Game)]) -> Bool {
  row.name == member.name
    and row.sent == covered.sum(it => sent_in(it.1, member))
    and row.vanished == covered.sum(it => vanished_in(it.1, member))
    and row.freshest == covered.count(it => was_freshest(it.1, member))
    and match row.share {
      none => row.sent == 0
      some(percent) =>
        (2 * percent - 1) * row.sent <= 200 * row.vanished < (2 * percent + 1) * row.sent
    }
}

spec fn sent_in(played: Game, member: Member) -> Int {
  played.notes.count(it => is_sent_by(it, played, member))
}

spec fn vanished_in(played: Game, member: Member) -> Int {
  played.notes.count(it => is_sent_by(it, played, member) and is_on_dead_link(it, played))
}

spec fn is_sent_by(note: Note, played: Game, member: Member) -> Bool {
  note.round <= played.closed_rounds
    and played.deal.players.get(note.from) is some(sender)
    and is_the_same(sender, member)
}

spec fn is_on_dead_link(note: Note, played: Game) -> Bool {
  played.deal.broken.has(Link { from: note.from, to: note.to })
}

spec fn was_freshest(played: Game, member: Member) -> Bool {
  any player in played.deal.players {
    is_the_same(player, member)
      and every other in played.deal.players { other.freshness <= player.freshness }
  }
}

spec fn is_the_same(player: Player, member: Member) -> Bool {
  match member.user_id {
    some(account) => player.user_id == account
    none => player.user_id is none and player.name == member.name
  }
}
