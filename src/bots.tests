import ../share/basics { PlayerCount }
import ../share/setup { Damage }
import ./cluster { Member }
import ./deal { Deal, Player }
import ./game { Game }
import ./perspective
import ./samples { sample_game }
import ./score
import ./turns

// Cy has 12, and has been sent this by Ann.
fn cy_after_hearing(text: NoteText) -> Perspective {
  var played = sample_game()
  played.send(1, 0, 2, text)
  played.close_turn(Moment.epoch())
  perspective.of(played, 2)
}

test "a bot passes the best news on to someone who may not have it" {
  known = cy_after_hearing("I'm 40")
  expect note_text(known) == "I have 12. Highest so far: Ann 40."
  expect recipient(known) == 1 and leader(known) == 0
}

test "a bot believes a rumor about anyone but itself" {
  expect leader(cy_after_hearing("me 40, Bo 87")) == 1
  expect note_text(cy_after_hearing("Cy 99")) == "I have 12, the highest so far."
}

test "a bot passes on the player whose name follows an emoji" {
  known = cy_after_hearing("⭐\u{fe0f}Bo 99")
  expect note_text(known) == "I have 12. Highest so far: Bo 99." and leader(known) == 1
}

// How many of 100 games a table of bots wins perfectly. Their names are as long as a name can be.
fn perfect_games(size: Size, damage: Damage) -> Int {
  members = List.filled_by(size, seat => Member { name: "LongestName{seat}", user_id: none })
  var wins = 0
  for _ in 0..100 {
    var played = Game { ..sample_game(), deal: deal.draw(members, damage), damage }
    while not played.is_over() { turns.close_if_ready(edit played, Moment.epoch()) }
    if played.outcome() == :perfect { wins += 1 }
  }

  wins
}

test "bots are good company: on a flaky network they nearly always elect the freshest" {
  expect perfect_games(each(3..=7), :flaky) >= 90
}

// ## Post-mortems

// Has every seat play as a bot would.
fn played_out(dealt: Deal, damage: Damage) -> Game {
  var played = Game { ..sample_game(), deal: dealt, damage, kind: :post_mortem }
  while not played.is_over() { turns.close_if_ready(edit played, Moment.epoch()) }
  played
}

// Cy is about to write to Bo, in round 2 of a Post-mortem, and has been sent this by Ann.
fn cy_in_post_mortem(text: NoteText) -> Perspective {
  var played = Game { ..sample_game(), kind: :post_mortem }
  played.send(1, 0, 2, text)
  played.send(1, 2, 0, "Cy 12")
  played.close_turn(Moment.epoch())
  perspective.of(played, 2)
}

test "a bot passes on the freshest, then its reader's links, then the rest but for its own" {
  known = cy_in_post_mortem("Ann>Bo>Ann 40, Cy>Bo")
  expect recipient(known) == 1 and note_text(known) == "Ann 40 Bo>Ann Ann>Bo Ann>Cy"
  expect note_text(cy_in_post_mortem("hello")) == "Cy 12 Ann>Cy"
}

test "a bot marks each of its own links of which it has no word" {
  expect marked(cy_in_post_mortem("Bo>Cy")) == [0, 1]
  expect marked(cy_in_post_mortem("Cy>Bo")) == [0]
  expect marked(cy_in_post_mortem("Bo>Cy>Ann Cy>Bo")).is_empty()
  expect marked(cy_after_hearing("hello")).is_empty()
}

test "three who play as bots make a Full recovery, from every deal at every damage" {
  numbers = each([1, 50, 99], [1, 99, 50], [50, 1, 99], [50, 99, 1], [99, 1, 50], [99, 50, 1])
  players = List.filled_by(3, seat => Player {
    name: ["Ann", "Raft", "Paxos"][seat],
    user_id: none,
    freshness: numbers[seat],
  })

  var deals = 0
  links = network.all_links(3)
  for bits in 1..64 {
    broken = links.filter(link => (bits >> (links.find(link) else never)) & 1 == 1)
    if not network.is_connected(3, broken) { continue }
    played = played_out(Deal { players, broken }, Damage.all[broken.size - 1])
    expect played.notes.filter(note => note.from == 1).map(note => note.to) == [2, 0, 2, 0, 2, 0]
    expect score.of(played)?.is_full_recovery == true
    deals += 1
  }

  expect deals == 6 + 9 + 2
}

const long_table: List<Text> = [
  "Bartholomews", "Raft", "Christabella", "Éléonorevéra", "Paxos", "Maximilianus", "Wilhelminaaa",
]

test "a bot goes round the table, and its note has just the whole links that fit" (
  size: PlayerCount,
  damage: Damage,
) {
  members = long_table[..size].map(name => Member { name, user_id: none })
  played = played_out(deal.draw(members, damage), damage)
  expect played.notes.size == 6 * size
  for note in played.notes {
    expect (note.to + size - note.from) % size == 1 + (note.round - 1) % (size - 1)

    known = perspective.of(Game { ..played, closed_rounds: note.round - 1 }, note.from)
    heard = known.links_heard().filter(link => link.from != note.from)
    phrases = heard.map(link => "{long_table[link.from]}>{long_table[link.to]}")
    words = note.text.words().list()
    expect note.text.char_count() <= 60 and words[0] == long_table[leader(known)]
    expect words[2..].all(word => phrases.has(word))
    expect phrases.all(it => words.has(it) or note.text.char_count() + 1 + it.char_count() > 60)
  }
}
