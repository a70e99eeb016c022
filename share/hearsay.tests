import ./basics { NoteText }

const players: List<Text> = ["Ann", "Zoë", "R2D2"]

fn from_ann(text: NoteText) -> Note { Note { round: 1, from: 0, to: 1, text } }

fn gist(text: NoteText) -> Text {
  rumors_in(from_ann(text), players).map(it => "{players[it.seat]} {it.freshness}").join(", ")
}

expect gist("42") == "Ann 42"
expect gist("ZOË=87, r2d2 has 9") == "Zoë 87, R2D2 9"
expect gist("Zoë's on 87 and I'm 40") == "Zoë 87, Ann 40"
expect gist("Vote Zoë, 87!") == "Zoë 87"
expect gist("got your round 2 note") == ""
expect gist("0 or 100 or 99999999999999999999999") == ""

test "of two numbers for one player, the higher is kept" {
  heard = numbers_in([from_ann("Zoë 87"), from_ann("Zoë 78, me 5")], players)
  expect heard[0] == 5 and heard[1] == 87 and heard[2] is none
}

test "a name is the same whether its accent is typed with its letter or after it" {
  expect gist("Zoe\u{308} 87") == "Zoë 87"
}

test "any note can be read" (text: NoteText) {
  expect rumors_in(from_ann(text), players).all(rumor => rumor.seat < players.size)
}
