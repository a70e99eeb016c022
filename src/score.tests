import ../share/basics { PlayerCount, Seat }
import ../share/setup { Damage }
import ./cluster { Member }
import ./deal
import ./samples { sample_game }

type Conduct = truthful | marks_none | marks_all | absent

test "the score agrees with a count that's made player by player" (
  size: PlayerCount,
  damage: Damage,
  conducts: [Conduct; 7],
) {
  members = List.filled_by(size, seat => Member { name: "P{seat}", user_id: "{seat}" })
  dealt = deal.draw(members, damage)
  var played = Game { ..sample_game(), deal: dealt, damage, kind: :post_mortem, closed_rounds: 6 }
  var right = 0, missed = 0, false_alarms = 0
  for voter in 0..size {
    dead: List<Seat> = dealt.broken.filter(link => link.from == voter).map(link => link.to)
    working = size - 1 - dead.size
    marked: List<Seat> = match conducts[voter] {
      :truthful => {
        right += size - 1
        dead
      }
      :marks_none => {
        right += working
        missed += dead.size
        []
      }
      :marks_all => {
        right += dead.size
        false_alarms += working
        network.seats(size).filter(seat => seat != voter)
      }
      :absent => continue
    }

    played.name_leader(voter, dealt.freshest(), marked)
  }

  expect of(played) is none
  played.close_turn(Moment.epoch())
  score = of(played) else panic("the vote has closed")
  expect score.right == right and score.links == size * (size - 1)
  expect score.missed.size == missed and score.false_alarms.size == false_alarms
  expect score.is_full_recovery == (right == size * (size - 1))
}
