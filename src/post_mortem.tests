// Post-mortems, played against the server and through the page.
import tasks
import test_tabs { BrowserTab, css }
import server/scenarios { anonymous, becomes_true, kill, start, wait }
import ../share/basics { Seat }
import ../share/setup { Kind }
import ./fixed_deal { usual_deal }
import ./main { play }
import ./games
import ./party { ann, bo, cy, gathered, Party, send_note, started }

with scenarios, test_tabs

test "the host picks the kind, which is an Election unless they say, and everyone sees it" {
  (picked, label) = each((false, "Election"), (true, "Post-mortem"))
  play(() => {
    party = gathered()
    (host, guest) = (party.lobby_tab_of(ann), party.lobby_tab_of(bo))
    expect host.is_checked("Election")
    if picked { host.click("Post-mortem") }
    host.click("Meltdown")
    host.click("2 min")
    host.click("Restart the cluster")
    for tab in [host, guest] {
      expect becomes_true(2s, () => tab.is_visible("Round 1 of 6"))
      expect tab.texts(css("nav .badge")) == [label] and tab.is_visible("3 of 6")
    }

    expect party.known_to(bo).deadline is not none
    party.call_off()
    expect becomes_true(2s, () => guest.is_visible("Called off"))
    expect guest.texts(css("nav .badge")) == [label]
    guest.visit("/clusters/{party.id}")
    expect guest.texts(css(".record tbody td"))[..3] == ["Term 1", label, "Called off"]
  })
}

// ## Reports

test "a leader and a report are one move, which only its maker sees, even after a restart" {
  play(() => {
    party = started(kind: :post_mortem, deal: usual_deal)
    party.play_rounds()
    var seen_by_bo = party.known_to(bo)
    expect party.name_leader(ann, bo, [ann]) fails e and e.kind is :invalid
    expect party.known_to(ann).choice is none and party.known_to(ann).report is none
    expect party.known_to(bo) == seen_by_bo

    party.name_leader(ann, bo, [bo, cy])
    expect party.name_leader(ann, bo, [cy]) fails e and e.message.contains("already named")
    kill()
    start([])
    expect party.known_to(ann).choice == bo and party.known_to(ann).report == some([bo, cy])
    expect party.tab_of(ann)
      .has_text(css(".card[role=status]"), "You marked the links to Bo and Cy as dead.")
    seen_by_bo.peers[ann].has_moved = true
    expect party.known_to(bo) == seen_by_bo
  })
}

test "the report form starts with nothing marked, and sends what's marked at the end" {
  play(() => {
    party = started(kind: :post_mortem, deal: usual_deal)
    party.play_rounds()
    tab = party.tab_of(bo)
    expect tab.texts(css(".report label")) == ["To Ann No word", "To Cy No word"]
    expect tab.count(css(".report :checked")) == 0
    for seat in [cy, ann, cy] { tab.click(css(".report .seat-{seat} input")) }
    tab.click("Lock it in")
    expect tab.has_text(css("body"), "Choose a leader first.") and party.known_to(bo).report is none

    wait(1s)
    tab.click("Cy")
    tab.click("Lock it in")
    expect tab.is_visible("You named Cy.") and tab.is_visible("You marked the link to Ann as dead.")
    expect party.known_to(bo).report == some([ann])
  })
}

test "what's sent is what's shown as marked, after a reload or another player's move" {
  play(() => {
    party = started(kind: :post_mortem, deal: usual_deal)
    party.play_rounds()
    tab = party.tab_of(bo)
    tab.click(css(".report .seat-{cy} input"))
    party.name_leader(ann, bo, [])
    wait(2s)
    expect tab.count(css(".report :checked")) == 1
    if each(true, false) { tab.reload() }
    shown = [ann, cy].filter(seat => tab.is_checked(css(".report .seat-{seat} input")))
    tab.click("Bo")
    tab.click("Lock it in")
    expect party.known_to(bo).report == shown
  })
}

test "an Election has no report form, and refuses a mark" {
  play(() => {
    party = started()
    party.play_rounds()
    tab = party.tab_of(ann)
    expect tab.is_visible("Lock it in") and tab.count(css(".report")) == 0
    expect party.name_leader(ann, bo, [cy]) fails e
      and e.message.contains("only marked in a Post-mortem")
    party.name_leader(ann, bo, [])
    expect party.known_to(ann).choice == bo and party.known_to(ann).report is none
  })
}

test "of two moves that a player sends at once, one is saved whole" {
  play(() => {
    party = started(kind: :post_mortem, deal: usual_deal)
    party.play_rounds()
    replies = simulate(only: [], () => {
      tasks.map([bo, cy], seat => {
        party.people[ann].post_call(Server.games.name_leader(party.id, 1, seat, [seat]))
      })
    })

    expect replies.count(reply => reply.status() == 200) == 1
    saved = if replies[0].status() == 200 { bo } else { cy }
    expect party.known_to(ann).choice == saved and party.known_to(ann).report == some([saved])
  })
}

// ## The score

// Plays the six rounds and has each player in turn name a leader and report. Opens Bo's screen.
fn ended(party: Party, leaders: [Seat], reports: [List<Seat>]) -> BrowserTab {
  party.play_rounds()
  for voter, leader in leaders { party.name_leader(voter, leader, reports[voter]) }
  party.tab_of(bo)
}

const true_reports: List<List<Seat>> = [[cy], [ann], []]

// Goes to the lobby. Returns the game's kind, outcome and score, and then the record's counts.
fn record_in(tab: BrowserTab) -> List<Text> {
  tab.click("← Game night")
  tab.texts(css(".record tbody td"))[1..4] + tab.texts(css(".stats > div"))[..3]
}

test "every link right is a Full recovery only in a perfect election" {
  (leaders, outcome, wins, recoveries) = each(
    ([bo, bo, bo], "Perfect election", 1, 1),
    ([ann, ann, ann], "Stale leader", 1, 0),
    ([bo, bo, ann], "Split brain", 0, 0),
  )
  play(() => {
    tab = ended(started(kind: :post_mortem, deal: usual_deal), leaders, true_reports)
    expect tab.texts(css("h1")) == [outcome]
    cheer = if recoveries == 1 { "Full recovery! " } else { "" }
    expect tab.texts(css(".score")) == ["{cheer}You got 6 of 6 links right."]
    tab.click("Reports")
    expect tab.texts(css(".step li")) == [
      "Ann marked the link to Cy as dead",
      "Bo marked the link to Ann as dead",
      "Cy marked no link as dead",
    ]

    score = if recoveries == 1 { "Full recovery 6 of 6" } else { "6 of 6" }
    expect record_in(tab) == [
      "Post-mortem",
      outcome,
      score,
      "Won {wins} of 1",
      "Perfect {recoveries}",
      "Full recoveries {recoveries}",
    ]
  })
}

test "the replay shows which links were missed, and which were false alarms" {
  play(() => {
    tab = ended(started(kind: :post_mortem, deal: usual_deal), [bo, bo, bo], [[bo], [ann, cy], []])
    expect tab.texts(css("h1")) == ["Perfect election"]
    expect tab.texts(css(".score")) == ["You got 3 of 6 links right."]
    tab.click("Reports")
    expect tab.texts(css(".step h2")) == ["The reports: 3 of 6 links right"]
    expect tab.texts(css(".step li")) == [
      "Ann marked the link to Bo as dead Missed: Ann → Cy False alarm: Ann → Bo",
      "Bo marked the links to Ann and Cy as dead False alarm: Bo → Cy",
      "Cy marked no link as dead",
    ]
    expect record_in(tab) == [
      "Post-mortem", "Perfect election", "3 of 6", "Won 1 of 1", "Perfect 1", "Full recoveries 0",
    ]
  })
}

test "a player who misses the vote gets no link right" {
  play(() => {
    tab = ended(started(kind: :post_mortem, pace: :brisk, deal: usual_deal), [bo, bo], true_reports)
    expect tab.count(css(".score")) == 0
    expect becomes_true(50s, () => tab.texts(css("h1")) == ["Split brain"])
    expect tab.texts(css(".score")) == ["You got 4 of 6 links right."]
    wait(1s)
    tab.click("Reports")
    expect tab.texts(css(".step li"))[cy] == "Cy made no report" and tab.count(css(".mistake")) == 0
    expect record_in(tab)[..4] == ["Post-mortem", "Split brain", "4 of 6", "Won 0 of 1"]
  })
}

test "a game that's called off at its vote shows no report and has no score" {
  play(() => {
    party = started(kind: :post_mortem, pace: :brisk, deal: usual_deal)
    tab = ended(party, [bo, bo], true_reports)
    party.call_off()
    shown = party.replay_for(cy)
    expect shown.score is none and shown.players.all(player => player.report is none)
    expect becomes_true(2s, () => tab.is_visible("Called off"))
    expect tab.count(css(".score")) == 0 and not tab.is_visible("Reports")
    wait(1s)
    expect record_in(tab)[..3] == ["Post-mortem", "Called off", ""]
  })
}

test "an Election's replay has no reports and no score" {
  play(() => {
    tab = ended(started(), [bo, bo, bo], [[], [], []])
    expect tab.is_visible("Vote")
      and not tab.is_visible("Reports")
      and tab.count(css(".score")) == 0
  })
}

// ## Links in notes

test "a player is shown what will be read from their note, as they type it" {
  kind = each(Kind.all)
  play(() => {
    tab = started(kind: kind, deal: usual_deal).tab_of(cy)
    for (typed, in_post_mortem, in_election) in [
      ("", "no number or link", "no number"),
      ("bo 87, Ann > Bo>Cy", "Bo 87; Ann → Bo; Bo → Cy", "Bo 87"),
      ("Ann>Bo 12", "Cy 12; Ann → Bo", "Bo 12"),
      ("Ann>Ann", "no number or link", "no number"),
      ("Ann>Zed", "no number or link", "no number"),
      ("87 is Bo's", "Cy 87", "Cy 87"),
      ("Bo 78, no Bo 87, me 12", "Bo 87; Cy 12", "Bo 87; Cy 12"),
    ] {
      tab.type("Your note", typed)
      expect tab.texts(css(".preview li")).join("; ")
        == if kind is :post_mortem { in_post_mortem } else { in_election }
    }
  })
}

test "the map and the replay pass over a link's names, as the preview does" {
  play(() => {
    party = started(kind: :post_mortem, deal: usual_deal)
    party.write(1, bo, cy, "Ann>Cy 87")
    for from in [ann, cy] { party.write(1, from, bo, "hello") }
    tab = party.tab_of(cy)
    expect tab.texts(css(".node")) == ["Ann ?", "Bo 87", "Cy 12"]
    party.call_off()
    wait(2s)
    tab.click("R1")
    expect tab.texts(css(".lit .name")) == ["Bo", "Cy"]
  })
}

test "a player has word of a link that a note came over, or that one which arrived says works" {
  play(() => {
    party = started(kind: :post_mortem, deal: usual_deal)
    party.write(1, cy, ann, "Ann>Cy")
    party.write(1, bo, ann, "Ann>Bo")
    tab = party.tab_of(ann)
    expect tab.count(css(".wire")) == 0 and tab.texts(css(".phrases .small")) == ["+ Ann 40"]

    party.write(1, ann, cy, "Bo>Cy")
    expect becomes_true(2s, () => tab.is_visible("Round 2 of 6"))
    expect tab.count(css(".wire")) == 2
    expect tab.count(css(".wire.working.from-{cy}.to-{ann}")) == 1
    expect tab.count(css(".wire.hearsay.from-{ann}.to-{cy}")) == 1
    expect tab.texts(css(".phrases .small")) == ["+ Ann 40", "+ Ann>Cy", "+ Cy>Ann"]
    wait(1s)
    for phrase in ["Cy>Ann", "Ann 40"] { tab.click("Add {phrase}") }
    expect tab.value("Your note") == "Cy>Ann, Ann 40"

    for round in 2..=6 {
      for from in [ann, bo, cy] { party.write(round, from, (from + 1) % 3, "Cy>Ann") }
    }

    expect becomes_true(2s, () => tab.is_visible("Lock it in"))
    expect tab.texts(css(".report label")) == ["To Bo No word", "To Cy Said to work"]
    expect tab.count(css(".report :checked")) == 0 and tab.count(css(".wire.hearsay")) == 1
  })
}

test "an Election's map and form take no links from notes" {
  play(() => {
    party = started()
    party.write(1, ann, bo, "hello")
    for from in [bo, cy] { party.write(1, from, ann, "Bo>Cy") }
    tab = party.tab_of(ann)
    expect tab.count(css(".wire.working")) > 0
    expect tab.count(css(".hearsay")) == 0 and tab.count(css(".links")) == 0
  })
}

const seven: [Str] = [
  "Ann", "Bartholomews", "Christabella", "Di", "Maximilianus", "Wilhelminaaa", "Jo",
]

// In five rounds, each of the others tries to tell Ann that all of their links work.
fn crowded_table() -> Party {
  party = started(seven, kind: :post_mortem)
  for round in 1..=5 {
    party.write(round, ann, round, "hello")
    for from in 1..7 {
      party.write(round, from, ann, "Ann>me>{seven[1 + (from + round - 1) % 6]} {10 * from}")
    }
  }

  party
}

test "a crowded map can be thinned to one sender's hearsay, and fits a phone" {
  set_time_limit(2m)
  play(() => {
    party = crowded_table()
    heard = Set.of(party.known_to(ann).inbox.map(note => note.from)).size
    tab = party.tab_of(ann)
    tab.resize(360, 800)
    expect tab.count(css(".wire.working")) == heard and tab.count(css(".wire.hearsay")) == 6 * heard
    expect tab.count(css(".links button")) == 7 * heard
    expect tab.bounding_boxes(css(".network-map .name"))
      .all(box => box.x >= 0.0 and box.x + box.width <= 360.0)

    tab.type("Show hearsay about links from", "Ann")
    expect tab.count(css(".wire.hearsay")) == heard
      and tab.count(css(".wire.hearsay.from-0")) == heard
    expect tab.count(css(".wire.working")) == heard
    tab.type("Show hearsay about links from", "Everyone")
    expect tab.count(css(".wire.hearsay")) == 6 * heard
  })
}

// Whether all of the target is on a screen of that height, below the bar at its top.
fn is_in_view(tab: BrowserTab, target: Str, height: Int) -> Bool {
  (box, bar) = (tab.bounding_box(target), tab.bounding_box(css(".shell > header")))
  box.y >= bar.y + bar.height and box.y + box.height <= F64(height)
}

// Goes to the map and back, with one tap each way, and finds each of the fields in view again.
fn visit_map(tab: BrowserTab, way_back: Str, fields: [Str], height: Int) {
  map = css(".network-map")
  expect is_in_view(tab, "See the map", height) and not is_in_view(tab, map, height)
  tab.tap("See the map")
  expect is_in_view(tab, map, height) and is_in_view(tab, way_back, height)
  expect tab.is_focused(css("#own-map")) and not is_in_view(tab, "See the map", height)
  wait(1s)
  tab.tap(way_back)
  expect tab.is_focused(css("#own-move")) and is_in_view(tab, "See the map", height)
  for field in fields { expect is_in_view(tab, field, height) }
  wait(1s)
}

test "on a phone, the map is one tap from either form, which keeps what was typed and picked" {
  set_time_limit(2m)
  height = each(640, 800)
  play(() => {
    party = started(seven[..4], bots: 3, kind: :post_mortem)
    for round in 1..=6 {
      for from in 1..4 {
        party.write(round, from, ann, "Ann>me>Raft>Zab>Paxos>me {from}")
      }

      if round < 6 { party.write(round, ann, 1, "hello") }
    }

    tab = party.tab_of(ann)
    tab.resize(1280, 800)
    expect not tab.is_visible("See the map") and not tab.is_visible("Back to your note")
    tab.resize(360, height)
    tab.click("Raft")
    tab.type("Your note", "Zab 86")
    visit_map(tab, "Back to your note", ["Raft", "Your note"], height)
    expect tab.is_checked("Raft") and tab.value("Your note") == "Zab 86"
    tab.click("Send")
    expect party.known_to(ann).outbox.last() is some(sent)
      and sent.to == 4
      and sent.text == "Zab 86"

    wait(1s)
    tab.click("Zab")
    tab.click(css(".report .seat-1 input"))
    visit_map(tab, "Back to your vote", ["Ann", "Zab"], height)
    tab.click("Lock it in")
    expect party.known_to(ann).choice == 6 and party.known_to(ann).report == some([1])
    expect not tab.is_visible("Back to your vote")
  })
}

test "how to play explains both games, to a visitor and to a player" {
  play(() => {
    player = started().tab_of(ann)
    player.resize(360, 700)
    player.click("How to play")
    expect player.bounding_boxes(css("dialog h3"))[0].y > 0.0
    for tab in [anonymous().open_tab("/"), player] {
      expect tab.texts(css(".kinds h3")) == ["Election", "Post-mortem"]
      expect tab.has_text(css(".kinds"), "Ann>Bo") and tab.has_text(css(".kinds"), "Full recovery")
    }
  })
}

// ## With bots

test "a person who passes on all that the form offers makes a Full recovery with two bots" {
  damage = each("Flaky", "Degraded", "Meltdown")
  play(() => {
    tab = gathered(["Ann"], bots: 2).lobby_tab_of(ann)
    for label in ["Post-mortem", damage, "Restart the cluster"] { tab.click(label) }
    for round in 1..=6 {
      expect becomes_true(2s, () => tab.is_visible("Round {round} of 6"))
      offered = tab.texts(css(".phrases .small")).map(it => it.replace("+ ", ""))
      links = offered.filter(it => it.contains(">") and not it.starts_with("Ann>"))
      send_note(
        tab,
        if round % 2 == 1 { "Raft" } else { "Paxos" },
        ([freshest_on_map(tab)] + links).join(" "),
      )
    }

    wait(1s)
    tab.click(freshest_on_map(tab).cut(' ').0)
    for at, label in tab.texts(css(".report label")) {
      if label.ends_with("No word") { tab.click(css(".report .seat-{at + 1} input")) }
    }

    tab.click("Lock it in")
    expect tab.texts(css(".score")) == ["Full recovery! You got 6 of 6 links right."]
  })
}

fn freshest_on_map(tab: BrowserTab) -> Text {
  tab.texts(css(".node")).max_by(node => node.cut(' ').1?.to_int() else 0) else never
}
