// Nothing limits wrong guesses, and a server answers about 150,000 of them a second.
test "a year of guessing is unlikely to get into any of 10,000 clusters" {
  codes = List.filled_by(1_000, _ => draw())
  var possible_codes = 1.0
  for at in 0..codes[0].size {
    possible_codes *= F64(Set.of(codes.map(code => code[at])).size)
  }

  guesses = 150_000.0 * 86_400.0 * 365.0
  expected_hits = guesses * 10_000.0 / possible_codes
  expect expected_hits < 0.1 and Set.of(codes).size == codes.size
}
