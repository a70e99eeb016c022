// The server draws each game's numbers and dead links. A scene that depends on them loads its dice.
import server/scenarios
import ../share/basics { Link, max_freshness, PlayerCount }
import ../share/setup { Damage }
import ./main { play }
import ./network
import ./party { ann, bo, cy, started }

with scenarios

// `numbers` is by seat. There have to be as many `dead` links as some damage would break.
pub data FixedDeal { numbers: List<Int>, dead: List<Link> }

// Ann has 40, Bo 87 and Cy 12, on a Degraded network.
pub const usual_deal = FixedDeal {
  numbers: [40, 87, 12],
  dead: [Link { from: ann, to: cy }, Link { from: bo, to: ann }],
}

pub fn FixedDeal.damage(self) -> Damage {
  size = PlayerCount.of(@numbers.size) else panic("a game has 3 to 7 players")
  Damage.all.first_where(damage => damage.break_count(size) == @dead.size)
    else panic("no damage breaks that many links")
}

// Makes this the next deal. `deal.draw` takes the numbers, then a ring that's kept whole, and then
// the breaks from among the other links.
pub fn FixedDeal.load_dice(self) {
  load_draw(List.filled_by(max_freshness, at => at + 1), @numbers)

  seats = network.seats(@numbers.size)
  ring = [copy seats, seats.reversed()].first_where(it => not @dead.any(link => is_in(link, it)))
    else panic("the dead links have to leave a way round the table")
  load_draw(seats, ring)
  load_draw(network.all_links(seats.size).filter(link => not is_in(link, ring)), @dead)
}

fn is_in(link: Link, ring: [Size]) -> Bool {
  ring.find(link.from) is some(at) and ring[(at + 1) % ring.size] == link.to
}

// Each roll of `network.draw` is a position among the items that are left.
fn load_draw<T: Owned + Equal + Copy>(items: [T], wanted: [T]) {
  var left: List<T> = items
  for item in wanted {
    roll = left.find(item) else panic("that can't be drawn")
    Random.below.answer_next(roll)
    _ = left.remove(roll)
  }
}

test "loaded dice give the deal that was asked for" {
  (from, step) = (each(0..3), each(1, 2))
  play(() => {
    dead = Link { from, to: (from + step) % 3 }
    party = started(deal: FixedDeal { numbers: [40, 87, 12], dead: [dead] })
    expect [0, 1, 2].map(seat => party.known_to(seat).freshness) == [40, 87, 12]
    expect party.find_broken_link() == dead
  })
}

test "the usual deal has Ann to Cy, and Bo to Ann, dead" {
  play(() => {
    party = started(deal: usual_deal)
    party.call_off()
    expect party.replay_for(ann).broken.sorted_by(link => link.from) == usual_deal.dead
  })
}
