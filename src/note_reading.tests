// That the preview, the map, the replay and the bots all read a note alike. share/hearsay.tests has
// the rules of reading.
import test_tabs { css }
import server/scenarios { wait }
import ../share/basics { Link, NoteText }
import ../share/setup { Kind }
import ./fixed_deal { FixedDeal, usual_deal }
import ./main { play }
import ./party { ann, bo, cy, started }

with scenarios, test_tabs

test "a player is shown what will be read from their note, as they type it" {
  kind = each(Kind.all)
  play(() => {
    tab = started(kind: kind, deal: usual_deal).tab_of(cy)
    for (typed, in_post_mortem, in_election) in [
      ("", "no number or link", "no number"),
      ("bo 87, Ann > Bo>Cy", "Bo 87; Ann → Bo; Bo → Cy", "Bo 87"),
      ("Ann>Bo 12", "Cy 12; Ann → Bo", "Bo 12"),
      ("Ann>Ann", "no number or link", "no number"),
      ("Ann>Zed", "no number or link", "no number"),
      ("87 is Bo's", "Cy 87", "Cy 87"),
      ("Bo 78, no Bo 87, me 12", "Bo 87; Cy 12", "Bo 87; Cy 12"),
    ] {
      tab.type("Your note", typed)
      expect tab.texts(css(".preview li")).join("; ")
        == if kind is :post_mortem { in_post_mortem } else { in_election }
    }
  })
}

test "the map and the replay pass over a link's names, as the preview does" {
  play(() => {
    party = started(kind: :post_mortem, deal: usual_deal)
    party.write(1, bo, cy, "Ann>Cy 87")
    for from in [ann, cy] { party.write(1, from, bo, "hello") }
    tab = party.tab_of(cy)
    expect tab.texts(css(".node")) == ["Ann ?", "Bo 87", "Cy 12"]
    party.call_off()
    wait(2s)
    tab.click("R1")
    expect tab.texts(css(".lit .name")) == ["Bo", "Cy"]
  })
}

test "the preview, the map and a bot read an emoji or a \"don't\" alike" {
  text =
    each("⭐\u{fe0f}Bo 99", "Bo ❤\u{fe0f}99, 9\u{fe0f}\u{20e3}", "Bo is best, don’t forget: 99")
  play(() => {
    dead: List<Link> = [Link { from: 0, to: 2 }, Link { from: 1, to: 3 }]
    party = started(["Ann", "Bo", "Don"], bots: 1, deal: FixedDeal { numbers: [1, 2, 3, 4], dead })
    tab = party.tab_of(0)
    tab.type("Your note", text)
    expect tab.texts(css(".preview li")) == ["Bo 99"]

    // Everyone keeps telling Don and Raft, since a link to each is dead.
    for round, to in [2, 3, 2, 3, 2, 3] {
      for from in 0..3 {
        party.write(round + 1, from, if from == to { 3 } else { to }, NoteText.of(text) else never)
      }
    }

    expect party.tab_of(2).texts(css(".node"))[1] == "Bo 99"
    party.vote([1, 1, 1])
    expect party.board_of(0) is :over(shown) and shown.leader == 1
  })
}

test "the map and the phrases have the highest number heard, which never replaces one's own" {
  play(() => {
    party = started(kind: :post_mortem, deal: usual_deal)
    party.write(1, ann, bo, "Bo 99, Cy 30")
    party.write(1, cy, bo, "me 12, Ann 7")
    party.write(1, bo, ann, "hi")
    tab = party.tab_of(bo)
    expect tab.texts(css(".node")) == ["Ann 7", "Bo 87", "Cy 30"]
    expect tab.texts(css(".phrases .small"))
      == ["+ Ann 7", "+ Bo 87", "+ Cy 30", "+ Ann>Bo", "+ Cy>Bo"]
  })
}

test "a direction mark ends a word, though it isn't drawn" {
  play(() => {
    party = started(kind: :post_mortem, deal: usual_deal)
    sender = party.tab_of(bo)
    sender.type("Your note", "Ann\u{200f}>Bo, Cy 8\u{200f}7")
    expect sender.texts(css(".preview li")) == ["Cy 8"]
    sender.click("Cy")
    sender.click("Send")
    for from in [ann, cy] { party.write(1, from, bo, "hi") }

    reader = party.tab_of(cy)
    expect reader.texts(css(".received .words")) == ["Ann>Bo, Cy 87"]
    expect reader.count(css(".wire.hearsay")) == 0
  })
}
