// Which links are broken. The breaks have to leave a route from every player to every other.
import ../share/basics { Link, max_players, PlayerCount, round_count, Seat }
import ../share/setup { Damage }

// Whether news can get from one seat to another over at most `hops` working links.
spec fn reaches(size: Size, broken: [Link], from: Seat, to: Seat, hops: Int) -> Bool {
  if hops <= 0 { return from == to }
  any via in 0..size {
    reaches(size, broken, from, via, hops - 1)
      and (via == to or not broken.has(Link { from: via, to }))
  }
}

// Whether there's a route from every player to every other, which is short enough for one game.
pub fn is_connected(size: Size, broken: [Link]) -> Bool {
  claim result == every from in 0..size {
    every to in 0..size { reaches(size, broken, from, to, round_count) }
  }

  seats(size).all(from => reaches_everyone(size, broken, from))
}

fn reaches_everyone(size: Size, broken: [Link], from: Seat) -> Bool {
  claim result == every to in 0..size { reaches(size, broken, from, to, round_count) }

  var has_news = List.filled_by(size, seat => seat == from)
  for hops in 0..round_count {
    invariant has_news.size == size
    invariant every to in 0..size { has_news[to] == reaches(size, broken, from, to, hops) }

    has_news = List.filled_by(size, to => can_hear(has_news, broken, to))
  }

  has_news.all(it => it)
}

fn can_hear(has_news: [Bool], broken: [Link], to: Seat) -> Bool {
  claim result == any via in 0..has_news.size {
    has_news[via] and (via == to or not broken.has(Link { from: via, to }))
  }

  for via, knows in has_news {
    if knows and (via == to or not broken.has(Link { from: via, to })) { return true }
  }

  false
}

pub fn seats(size: Size) -> List<Seat> { List.filled_by(size, seat => seat) }

// Puts the players in a secret ring, and breaks only links that aren't part of it.
pub fn draw_breaks(size: PlayerCount, damage: Damage) -> List<Link> {
  claim is_connected(size, result)

  // Players are told this number, so each has to be a different link, and a real one.
  claim result.size == damage.break_count(size) and are_different_links(size, result)

  ring = draw(seats(size), size)
  spare = all_links(size).filter(link => not is_in_ring(link, ring))
  broken = draw(spare, damage.break_count(size))
  prove every seat in 0..size { seats(size)[seat] == seat and ring.has(seat) }
  proof ring_connects(ring, broken)
  broken
}

pub fn all_links(size: Size) -> List<Link> {
  claim are_different_links(size, result) and result.size == size * (size - 1)
  claim every link: Link {
    result.has(link) == (link.from < size and link.to < size and link.from != link.to)
  }

  var found = List<Link>()
  for from in 0..size {
    invariant are_different_links(size, found) and every link in found { link.from < from }
    invariant found.size == from * (size - 1)
    invariant every link: Link {
      if link.from < from and link.to < size and link.from != link.to { found.has(link) }
    }

    for to in 0..size {
      invariant are_different_links(size, found)
      invariant every link in found { link.from < from or (link.from == from and link.to < to) }
      invariant found.size == from * (size - 1) + if to > from { to - 1 } else { to }
      invariant every link: Link {
        if link.from != link.to
            and ((link.from < from and link.to < size) or (link.from == from and link.to < to)) {
          found.has(link)
        }
      }

      if to != from { found.push(Link { from, to }) }
    }
  }

  found
}

pub spec fn are_different_links(size: Size, links: [Link]) -> Bool {
  links.all_distinct(link => link)
    and every link in links { link.from < size and link.to < size and link.from != link.to }
}

fn is_in_ring(link: Link, ring: [Seat]) -> Bool {
  claim result == any at in 0..ring.size { link == ring_link(ring, at) }

  for at in 0..ring.size {
    if link == ring_link(ring, at) { return true }
  }

  false
}

fn ring_link(ring: [Seat], at: Size) -> Link {
  require at < ring.size

  Link { from: ring[at], to: ring[if at + 1 == ring.size { 0 } else { at + 1 }] }
}

// Takes `count` of the items at random. This doesn't use lib/random, whose draws can be predicted.
pub fn draw<T: Owned + Equal + Copy>(items: [T], count: Size) -> List<T> {
  require count <= items.size
  claim result.size == count and every item in result { items.has(item) }
  claim if items.all_distinct(item => item) { result.all_distinct(item => item) }
  claim if count == items.size {
    every item in items { result.has(item) }
  }

  var left: List<T> = items, drawn = List<T>()
  for done in 0..count {
    invariant drawn.size == done and is_permutation(drawn + left, items)

    drawn.push(left.remove(Random.below(left.size)))
  }

  drawn
}

// ## Why a ring is enough

spec fn is_working_ring(ring: [Seat], broken: [Link]) -> Bool {
  ring.size <= max_players
    and every at in 0..ring.size { ring[at] < ring.size and not broken.has(ring_link(ring, at)) }
}

// News moves one place round the ring with each hop.
proof fn travels_round(ring: [Seat], broken: [Link], start: Size, end: Size, hops: Size) {
  require is_working_ring(ring, broken) and start < ring.size and end < ring.size
  require hops >= if start <= end { end - start } else { end + ring.size - start }
  claim reaches(ring.size, broken, ring[start], ring[end], hops)
  decreases hops

  if hops == 0 { return }
  previous = if end == start { end } else if end == 0 { ring.size - 1 } else { end - 1 }
  travels_round(ring, broken, start, previous, hops - 1)
  prove not broken.has(ring_link(ring, previous))
}

proof fn ring_connects(ring: [Seat], broken: [Link]) {
  require is_working_ring(ring, broken)
  require every seat in 0..ring.size { ring.has(seat) }
  claim is_connected(ring.size, broken)

  prove every start in 0..ring.size {
    every end in 0..ring.size {
      reaches(ring.size, broken, ring[start], ring[end], round_count)
    }
  } by {
    travels_round(ring, broken, start, end, round_count)
  }
}
