fn links(pairs: [(Seat, Seat)]) -> List<Link> { pairs.map(((from, to)) => Link { from, to }) }

test "a one-way ring is enough" { expect is_connected(3, links([(1, 0), (2, 1), (0, 2)])) }

test "a player who can't send, or can't be reached, is cut off" {
  expect not is_connected(3, links([(2, 0), (2, 1)]))
  expect not is_connected(3, links([(0, 2), (1, 2)]))
}

test "two pairs are cut off if notes cross between them only one way" {
  expect not is_connected(4, links([(0, 2), (0, 3), (1, 2), (1, 3)]))
}

test "a draw breaks as many different links as the host chose, and cuts nobody off" {
  (size, damage) = (PlayerCount.of(each(3..=7)) else never, each(Damage.all))
  for _ in 0..200 {
    broken = draw_breaks(size, damage)
    expect Set.of(broken).size == damage.break_count(size)
    expect broken.all(link => link.from != link.to and link.from < size and link.to < size)
    expect is_connected(size, broken)
  }
}

test "there's no link that players can count on" {
  var ever_broken = Set<Link>()
  for _ in 0..300 {
    for link in draw_breaks(4, :flaky) { _ = ever_broken.add(link) }
  }

  expect ever_broken.size == 12
}
